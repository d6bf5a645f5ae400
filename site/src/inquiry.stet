// Finds the dawdler from nothing but what the chart prints: the dots, and the bibs over them.
import ./attempt { Attempt, is_flattened, squash_carries_over }
import ./crew { Bib, Place, crew_size }
import ./day { Day }

pub data Row { number: Int, bibs: [Bib; crew_size], dots: List<Int> } where dots.size == crew_size

pub fn row_of(attempt: Attempt) -> Row {
  Row { number: attempt.number, bibs: attempt.line_up, dots: attempt.squashes() }
}

// A streak starts at a flattened dot that's fatter than the one before it.
pub fn Row.starts_streak(self, place: Place) -> Bool {
  place > 0 and is_flattened(@dots[place]) and @dots[place] > @dots[place - 1]
}

pub fn Row.points_at(self, bib: Bib) -> Bool {
  claim result == any place in 0..crew_size { @bibs[place] == bib and @starts_streak(place) }

  for place, wearer in @bibs {
    if wearer == bib and @starts_streak(place) { return true }
  }

  false
}

// The numbers of the rows in which this carrier starts no streak.
pub fn alibis(rows: [Row], bib: Bib) -> List<Int> {
  claim result.is_empty() == every row in rows { row.points_at(bib) }
  claim rows.size - result.size == rows.count(row => row.points_at(bib))
  claim if rows.size > 0 and not rows[0].points_at(bib) { result.first() == rows[0].number }

  rows.filter(row => not row.points_at(bib)).map(row => row.number)
}

// Away from the very tail, a streak starts at every late carrier and nowhere else.
pub proof fn streaks_show_lateness(attempt: Attempt, place: Place) {
  require place > 0
  claim row_of(attempt).starts_streak(place) == attempt.is_late(place)

  squash_carries_over(attempt, place)
}

// On any day, the dawdler is the one carrier whom the chart gives no alibi.
pub proof fn chart_exposes_dawdler(day: Day, rows: [Row], bib: Bib) {
  require rows.size == day.attempts.size
  require every i in 0..rows.size { rows[i] == row_of(day.attempts[i]) }
  claim alibis(rows, bib).is_empty() == day.is_dawdler(bib)

  prove every attempt in day.attempts {
    every place in 1..crew_size {
      row_of(attempt).starts_streak(place) == attempt.is_late(place)
    }
  } by {
    streaks_show_lateness(attempt, place)
  }
}

// Anybody who's wrongly accused has an alibi to watch, and really is prompt in that attempt.
pub proof fn first_alibi_clears(day: Day, bib: Bib) {
  require not day.is_dawdler(bib)

  spec numbers = alibis(day.attempts.map(row_of), bib)
  claim numbers.size > 0 and 1 <= numbers[0] <= day.attempts.size
  claim every place, wearer in day.attempts[numbers[0] - 1].line_up {
    if wearer == bib { not day.attempts[numbers[0] - 1].is_late(place) }
  }

  // The first attempt clears them.
  first = day.attempts[0]
  prove every place in 1..crew_size {
    row_of(first).starts_streak(place) == first.is_late(place)
  } by {
    streaks_show_lateness(first, place)
  }
}
