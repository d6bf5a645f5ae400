// Picks the replay that clears a carrier who was wrongly accused. Unlike the inquiry, it may look
// behind the chart, at the delays.
import ./attempt { Attempt, is_flattened }
import ./crew { Bib, Place, crew_size }
import ./day { Day }
import ./inquiry { Row, row_of }

fn streak_count(row: Row) -> Int {
  List.filled_by(crew_size, place => place).count(place => row.starts_streak(place))
}

// With three streaks to choose from, a row doesn't give the dawdler away.
fn is_alibi_for(row: Row, bib: Bib) -> Bool {
  streak_count(row) >= 3 and row.bibs.find(bib) is some(place) and not is_flattened(row.dots[place])
}

// The index of the attempt that's shown to clear this carrier. Failing a better one, it's the first
// in which they were prompt. That goes by the delays, since at the tail the dots can't tell.
pub fn alibi(attempts: [Attempt], bib: Bib) -> Int {
  require any attempt in attempts { not attempt.has_latecomer(bib) }
  claim never panics
  claim if any attempt in attempts { is_alibi_for(row_of(attempt), bib) } {
    is_alibi_for(row_of(attempts[result]), bib)
      and every attempt in attempts[..result] { not is_alibi_for(row_of(attempt), bib) }
  } else {
    not attempts[result].has_latecomer(bib)
      and every attempt in attempts[..result] { attempt.has_latecomer(bib) }
  }

  attempts.find_where(attempt => is_alibi_for(row_of(attempt), bib))
    else attempts.find_where(attempt => not attempt.has_latecomer(bib))
    else panic("only the dawdler is always late")
}

// Anybody who's wrongly accused has an alibi to watch, and really is prompt in that attempt.
pub proof fn alibi_clears(day: Day, bib: Bib) {
  require not day.is_dawdler(bib)

  spec index = alibi(day.attempts, bib)
  claim 0 <= index < day.attempts.size
  claim every place, wearer in day.attempts[index].line_up {
    if wearer == bib { not day.attempts[index].is_late(place) }
  }

  latecomers_are_flattened(day.attempts[index], day.attempts[index].place_of(bib))
}

proof fn latecomers_are_flattened(attempt: Attempt, place: Place) {
  claim if attempt.is_late(place) { is_flattened(attempt.squashes()[place]) }

  prove attempt.heard_at(place + 1) == attempt.heard_at(place) + attempt.delays[place]
}
