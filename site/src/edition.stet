// The day that the paper is reporting, and how its inquiry and its committee stand.
import ./committee { Committee }
import ./crew { Bib }
import ./day { Day, first_year }
import ./inquiry { row_of, streaks_of }
import ./motions { Motion }

// The year seeds the day, so everybody who opens the page has the same puzzle.
pub var year = first_year

live day = Day(@year)
pub live attempts = @day.attempts
pub live last_years_dawdler = @day.last_years_dawdler
pub live rows = @attempts.map(row_of)

// Whom the reader has named so far, oldest first.
pub var accused = List<Bib>()

// The verdict goes by the chart alone.
pub live exposed: Bib? = @accused.first_where(bib => streaks_of(@rows, bib) == @rows.size)

// It sits once the dawdler has been named.
pub var sitting: Committee? = none

pub fn accuse(bib: Bib) {
  @accused.retain(other => other != bib)
  @accused.push(bib)
  if @exposed == bib { @sitting = Committee(@year, @attempts, bib) }
}

pub fn toggle(motion: Motion) {
  if edit @sitting is some(committee) { committee.toggle(motion) }
}

pub fn print_next_year() {
  @year += 1
  @accused.clear()
  @sitting = none
}
