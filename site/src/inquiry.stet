// Finds the dawdler from nothing but what the chart prints: the dots, and the bibs over them.
import ./attempt { Attempt, is_flattened, squash_carries_over }
import ./crew { Bib, Place, crew_size }
import ./day { Day }

pub data Row { number: Int, bibs: [Bib; crew_size], dots: List<Int> } where dots.size == crew_size

pub fn row_of(attempt: Attempt) -> Row {
  Row { number: attempt.number, bibs: attempt.line_up, dots: attempt.squashes() }
}

// A streak starts at a flattened dot that's fatter than the one before it.
pub fn Row.starts_streak(self, place: Place) -> Bool {
  place > 0 and is_flattened(@dots[place]) and @dots[place] > @dots[place - 1]
}

pub fn Row.points_at(self, bib: Bib) -> Bool {
  claim result == any place in 0..crew_size { @bibs[place] == bib and @starts_streak(place) }

  for place, wearer in @bibs {
    if wearer == bib and @starts_streak(place) { return true }
  }

  false
}

// In how many rows this carrier starts a streak.
pub fn streaks_of(rows: [Row], bib: Bib) -> Int {
  claim (result == rows.size) == every row in rows { row.points_at(bib) }

  rows.count(row => row.points_at(bib))
}

fn Row.streak_count(self) -> Int {
  List.filled_by(crew_size, place => place).count(place => @starts_streak(place))
}

// With three streaks to choose from, a row doesn't give the dawdler away.
fn Row.is_alibi_for(self, bib: Bib) -> Bool {
  @streak_count() >= 3 and @bibs.find(bib) is some(place) and not is_flattened(@dots[place])
}

// The index of the attempt that's shown to clear this carrier. Failing a better one, it's the first
// in which they were prompt. That goes by the delays, since at the tail the dots can't tell.
pub fn alibi(attempts: [Attempt], bib: Bib) -> Int {
  require any attempt in attempts { not attempt.has_latecomer(bib) }
  claim never panics
  claim if any attempt in attempts { row_of(attempt).is_alibi_for(bib) } {
    row_of(attempts[result]).is_alibi_for(bib)
      and every attempt in attempts[..result] { not row_of(attempt).is_alibi_for(bib) }
  } else {
    not attempts[result].has_latecomer(bib)
      and every attempt in attempts[..result] { attempt.has_latecomer(bib) }
  }

  attempts.find_where(attempt => row_of(attempt).is_alibi_for(bib))
    else attempts.find_where(attempt => not attempt.has_latecomer(bib))
    else panic("only the dawdler is always late")
}

// Away from the very tail, a streak starts at every late carrier and nowhere else.
pub proof fn streaks_show_lateness(attempt: Attempt, place: Place) {
  require place > 0
  claim row_of(attempt).starts_streak(place) == attempt.is_late(place)

  squash_carries_over(attempt, place)
}

// On any day, the dawdler is the one carrier who starts a streak in every row.
pub proof fn chart_exposes_dawdler(day: Day, rows: [Row], bib: Bib) {
  require rows.size == day.attempts.size
  require every i in 0..rows.size { rows[i] == row_of(day.attempts[i]) }
  claim (streaks_of(rows, bib) == rows.size) == day.is_dawdler(bib)

  prove every attempt in day.attempts {
    every place in 1..crew_size {
      row_of(attempt).starts_streak(place) == attempt.is_late(place)
    }
  } by {
    streaks_show_lateness(attempt, place)
  }
}

// The carrier whom the story calls last year's dawdler is the one whom last year's coupon accepts.
pub proof fn story_names_last_years_answer(year: Int, bib: Bib) {
  require year >= 1975

  claim if Day.new(year) returns day {
    if Day.new(year - 1) returns last_year {
      rows = last_year.attempts.map(row_of)
      (day.last_years_dawdler == bib) == (streaks_of(rows, bib) == rows.size)
    }
  }

  if Day.new(year - 1) returns last_year {
    chart_exposes_dawdler(last_year, last_year.attempts.map(row_of), bib)
  }
}

// Anybody who's wrongly accused has an alibi to watch, and really is prompt in that attempt.
pub proof fn alibi_clears(day: Day, bib: Bib) {
  require not day.is_dawdler(bib)

  spec index = alibi(day.attempts, bib)
  claim 0 <= index < day.attempts.size
  claim every place, wearer in day.attempts[index].line_up {
    if wearer == bib { not day.attempts[index].is_late(place) }
  }

  latecomers_are_flattened(day.attempts[index], day.attempts[index].place_of(bib))
}

proof fn latecomers_are_flattened(attempt: Attempt, place: Place) {
  claim if attempt.is_late(place) { is_flattened(attempt.squashes()[place]) }

  prove attempt.heard_at(place + 1) == attempt.heard_at(place) + attempt.delays[place]
}
