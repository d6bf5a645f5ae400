// Finds the dawdler from nothing but what the chart prints: the dots, and the bibs over them.
import ./attempt { Attempt, is_flattened, squash_carries_over }
import ./crew { Bib, Place, crew_size }
import ./day { Day }

pub data Row { number: Int, bibs: [Bib; crew_size], dots: List<Int> } where dots.size == crew_size

pub fn row_of(attempt: Attempt) -> Row {
  Row { number: attempt.number, bibs: attempt.line_up, dots: attempt.squashes() }
}

// A streak starts at a flattened dot that's fatter than the one before it.
pub fn Row.starts_streak(self, place: Place) -> Bool {
  place > 0 and is_flattened(@dots[place]) and @dots[place] > @dots[place - 1]
}

pub fn Row.points_at(self, bib: Bib) -> Bool {
  claim result == any place in 0..crew_size { @bibs[place] == bib and @starts_streak(place) }

  for place, wearer in @bibs {
    if wearer == bib and @starts_streak(place) { return true }
  }

  false
}

// In how many rows this carrier starts a streak.
pub fn streaks_of(rows: [Row], bib: Bib) -> Int {
  claim (result == rows.size) == every row in rows { row.points_at(bib) }

  rows.count(row => row.points_at(bib))
}

// Away from the very tail, a streak starts at every late carrier and nowhere else.
pub proof fn streaks_show_lateness(attempt: Attempt, place: Place) {
  require place > 0
  claim row_of(attempt).starts_streak(place) == attempt.is_late(place)

  squash_carries_over(attempt, place)
}

// On any day, the dawdler is the one carrier who starts a streak in every row.
pub proof fn chart_exposes_dawdler(day: Day, rows: [Row], bib: Bib) {
  require rows.size == day.attempts.size
  require every i in 0..rows.size { rows[i] == row_of(day.attempts[i]) }
  claim (streaks_of(rows, bib) == rows.size) == day.is_dawdler(bib)

  prove every attempt in day.attempts {
    every place in 1..crew_size {
      row_of(attempt).starts_streak(place) == attempt.is_late(place)
    }
  } by {
    streaks_show_lateness(attempt, place)
  }
}

// The carrier whom the story calls last year's dawdler is the one whom last year's coupon accepts.
pub proof fn story_names_last_years_answer(year: Int, bib: Bib) {
  require year >= 1975

  claim if Day.new(year) returns day {
    if Day.new(year - 1) returns last_year {
      rows = last_year.attempts.map(row_of)
      (day.last_years_dawdler == bib) == (streaks_of(rows, bib) == rows.size)
    }
  }

  if Day.new(year - 1) returns last_year {
    chart_exposes_dawdler(last_year, last_year.attempts.map(row_of), bib)
  }
}
