// The day that the paper is reporting, and how its inquiry and its committee stand.
import ./committee { Committee }
import ./crew { Bib }
import ./day { Day, first_year }
import ./inquiry { row_of, streaks_of }
import ./motions { Motion }

// The year seeds the day, so everybody who opens the page has the same puzzle.
pub var year = first_year

live day = Day(@year)
pub live last_years_dawdler = @day.last_years_dawdler

// The news is told from these, whichever picture is shown.
pub live real_attempts = @day.attempts
pub live real_rows = @real_attempts.map(row_of)

// Whom the reader has named so far, oldest first.
pub var accused = List<Bib>()

// The verdict goes by the chart alone.
pub live exposed: Bib? = @accused.first_where(bib => streaks_of(@real_rows, bib) == @real_rows.size)

// It sits once the dawdler has been named.
pub var sitting: Committee? = none
pub live carried_motions: List<Motion> = @sitting?.carried.motions() else []

pub fn accuse(bib: Bib) {
  @accused.retain(other => other != bib)
  @accused.push(bib)
  if @exposed == bib { @sitting = Committee(@year, @real_attempts, bib) }
}

pub fn toggle_motion(motion: Motion) {
  if edit @sitting is some(committee) { committee.toggle(motion) }
}

pub fn print_next_year() {
  @year += 1
  @accused.clear()
  @sitting = none
}
