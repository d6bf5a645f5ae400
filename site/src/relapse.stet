// Last year's dawdler only behaves for the Vicar. This changes a day that has already been dealt,
// so that the day keeps its dawdler and its luck.
import ./attempt { Attempt, reaction_time }
import ./crew { Bib, Place, Shouter }
import ./inquiry { row_of }
import ./stripes { stripe_starters }

const relapse_delay = 1500

pub fn relapse(dealt: [Attempt], relapser: Bib, dawdler: Bib) -> List<Attempt> {
  require relapser != dawdler

  var attempts: List<Attempt> = dealt
  for shouter in Shouter.all {
    if shouter == :vicar { continue }
    place = where_to_stand(dealt.filter(attempt => attempt.shouter == shouter), relapser, dawdler)
    for edit attempt in attempts {
      if attempt.shouter == shouter { attempt = relapsing_at(attempt, relapser, place) }
    }
  }

  // By a freak, they could be late every time for the Vicar too, and there would be two dawdlers.
  if attempts.all(attempt => attempt.has_latecomer(relapser)) {
    first = attempts.find_where(attempt => attempt.shouter == :vicar) else panic("he has a turn")
    attempts[first].delays[attempts[first].place_of(relapser)] = reaction_time
  }

  attempts
}

// Whoever had that place takes the relapser's. The delays stay with the places, as the band does.
fn relapsing_at(take attempt: Attempt, relapser: Bib, place: Place) -> Attempt {
  attempt.line_up.swap(place, attempt.place_of(relapser))
  attempt.delays[place] = relapse_delay
  attempt
}

// Their own place in one shouter's turns, unless their pile-ups would bury the edge of the
// dawdler's stripe. Then it's the nearest place toward the tail that leaves the edge showing.
fn where_to_stand(turns: [Attempt], relapser: Bib, dawdler: Bib) -> Place {
  own_place = turns[0].place_of(relapser)

  // Pile-ups only spread toward the head.
  if own_place > turns[0].place_of(dawdler) { return own_place }
  for place in reverse 0..=own_place {
    block = turns.map(attempt => row_of(relapsing_at(attempt, relapser, place)))
    if stripe_starters(block).has(dawdler) { return place }
  }

  panic("no pile-up is solid all the way from the tail to the dawdler in every turn")
}
