// Last year's dawdler only behaves for the Vicar. This changes a day that has already been dealt,
// so that the day keeps its dawdler and its luck.
import ./attempt { Attempt, reaction_time }
import ./crew { Bib, Place, Shouter, crew_size, is_whole_crew }
import ./inquiry { row_of }
import ./stripes { has_clear_edge }

const relapse_delay = 1500

pub fn relapse(dealt: [Attempt], relapser: Bib, dawdler: Bib) -> List<Attempt> {
  require relapser != dawdler
  proved require every attempt in dealt { is_whole_crew(attempt.line_up) }
  proved require every a in dealt {
    every b in dealt { a.shouter != b.shouter or a.line_up == b.line_up }
  }

  claim result.size == dealt.size
  claim every i, attempt in result { is_relapse_of(dealt[i], attempt, relapser, dawdler) }
  claim every attempt in result { attempt.shouter == :vicar or attempt.has_latecomer(relapser) }

  // The Vicar's attempts are as they were, if the relapser was prompt in any of them.
  claim if any attempt in dealt {
    attempt.shouter == :vicar and not attempt.has_latecomer(relapser)
  } {
    every i, attempt in result { attempt.shouter != :vicar or attempt == dealt[i] }
  }

  // Nobody else is made late, unless they've taken over a place in which the relapser had a lapse.
  claim every i, attempt in result {
    every bib: Bib {
      if attempt.has_latecomer(bib) and not dealt[i].has_latecomer(bib) {
        bib == relapser or dealt[i].has_latecomer(relapser)
      }
    }
  }

  // It makes no second dawdler, and each shouter still has one line-up.
  claim any attempt in result { not attempt.has_latecomer(relapser) }
  claim every a in result {
    every b in result { a.shouter != b.shouter or a.line_up == b.line_up }
  }

  places = Shouter.all.map(shouter => where_to_stand(dealt, shouter, relapser, dawdler))
  var attempts = dealt.map(attempt => if attempt.shouter == :vicar {
    attempt
  } else {
    relapsing_at(attempt, relapser, places[Int(attempt.shouter)])
  })

  // By a freak, they could be late every time for the Vicar too, and there would be two dawdlers.
  if attempts.all(attempt => attempt.has_latecomer(relapser)) {
    first = attempts.find_where(attempt => attempt.shouter == :vicar) else panic("he has a turn")
    attempts[first].delays[attempts[first].place_of(relapser)] = reaction_time
  }

  attempts
}

// The relapser takes 1.5 seconds for all but the Vicar, and may change places with somebody other
// than the dawdler. Every other place keeps its delay.
pub spec fn is_relapse_of(was: Attempt, now: Attempt, relapser: Bib, dawdler: Bib) -> Bool {
  now.number == was.number
    and now.shouter == was.shouter
    and now.gap == was.gap
    and now.speed == was.speed
    and is_whole_crew(now.line_up)
    and (now.shouter != :vicar or now.line_up == was.line_up)
    and every place in 0..crew_size {
      (now.line_up[place] == dawdler) == (was.line_up[place] == dawdler)
        and (now.line_up[place] == was.line_up[place]
          or now.line_up[place] == relapser
          or was.line_up[place] == relapser)
        and if now.line_up[place] != relapser {
          now.delays[place] == was.delays[place]
        } else if now.shouter != :vicar {
          now.delays[place] == 1500
        } else {
          now.delays[place] == was.delays[place] or now.delays[place] == reaction_time
        }
    }
}

// Whoever had that place takes the relapser's. The delays stay with the places, as the band does.
fn relapsing_at(take attempt: Attempt, relapser: Bib, place: Place) -> Attempt {
  proved require is_whole_crew(attempt.line_up)

  spec own_place = (old attempt).place_of(relapser)
  claim identical(result, Attempt { ..old attempt, line_up: result.line_up, delays: result.delays })
  claim is_whole_crew(result.line_up)
  claim every other in 0..crew_size {
    was = if other == place { own_place } else if other == own_place { place } else { other }
    result.line_up[other] == (old attempt).line_up[was]
      and result.delays[other] == if other == place { 1500 } else { (old attempt).delays[other] }
  }

  attempt.line_up.swap(place, attempt.place_of(relapser))
  attempt.delays[place] = relapse_delay
  attempt
}

// Their own place in one shouter's turns, unless their pile-ups would bury the edge of the
// dawdler's stripe. Then it's the nearest place toward the tail that leaves the edge clear, or
// failing that, the place just headward of the dawdler.
fn where_to_stand(dealt: [Attempt], shouter: Shouter, relapser: Bib, dawdler: Bib) -> Place {
  proved require relapser != dawdler
  proved require every a in dealt {
    every b in dealt { a.shouter != b.shouter or a.line_up == b.line_up }
  }

  proved require every attempt in dealt { is_whole_crew(attempt.line_up) }

  // The dawdler is never the one to be moved.
  claim every attempt in dealt {
    attempt.shouter != shouter or attempt.line_up[result] != dawdler
  }

  turns = dealt.filter(attempt => attempt.shouter == shouter)
  (own_place, dawdler_place) = (turns[0].place_of(relapser), turns[0].place_of(dawdler))

  // They behave for the Vicar, and pile-ups only spread toward the head.
  if shouter == :vicar or own_place > dawdler_place { return own_place }
  for place in reverse 0..=own_place {
    block = turns.map(attempt => row_of(relapsing_at(attempt, relapser, place)))
    if has_clear_edge(block, dawdler) { return place }
  }

  Place.of(dawdler_place + 1) else panic("the dawdler is never dealt the front place")
}
