// An attempt as it might have been, had some motions been carried.
import ./attempt { Attempt, Delay, metre, reaction_time }
import ./crew { Bib, Place, crew_size, is_whole_crew }
import ./day { Day }
import ./motions { Choice }

const brisk = 80
const speed_limit = 900
const extra_gap = 2 * metre
const longest_gap = 36 * metre

pub fn rerun(real: Attempt, dawdler: Bib, carried: Choice) -> Attempt {
  require real.line_up.has(dawdler)
  claim never panics
  claim result.number == real.number and result.shouter == real.shouter
  claim result.speed
    == if carried.has(:speed_limit) and real.speed > 900 { 900 } else { real.speed }
  claim result.gap
    == if carried.has(:vans) { min(real.gap + 2 * metre, 36 * metre) } else { real.gap }
  claim every place: Place {
    was = former_place(place, real.place_of(dawdler), carried)
    result.line_up[place] == real.line_up[was]
      and is_as_moved(
        real.delays[was],
        result.delays[place],
        was == real.place_of(dawdler),
        carried,
      )
  }

  dawdler_place = real.place_of(dawdler)
  var attempt = real
  for place in 0..crew_size {
    from = if not carried.has(:front) or place < dawdler_place {
      place
    } else if place < crew_size - 1 {
      place + 1
    } else {
      dawdler_place
    }

    attempt.line_up[place] = real.line_up[from]
    attempt.delays[place] = delay_under(carried, real, from, from == dawdler_place)
  }

  if carried.has(:speed_limit) { attempt.speed = min(real.speed, speed_limit) }
  if carried.has(:vans) { attempt.gap = min(real.gap + extra_gap, longest_gap) }
  attempt
}

fn delay_under(carried: Choice, real: Attempt, place: Place, is_dawdler: Bool) -> Delay {
  delay = real.delays[place]
  if is_dawdler {
    return if carried.has(:elocution) { brisk } else { delay }
  }

  if real.is_late(place) {
    return if carried.has(:tea) { brisk } else { delay }
  }

  if carried.has(:pub_trip) { min(delay, brisk) } else { delay }
}

// Where the carrier in this place of a rerun really stood.
spec fn former_place(place: Place, dawdler_place: Place, carried: Choice) -> Place {
  if not carried.has(:front) { return place }
  if place == crew_size - 1 { return dawdler_place }
  if place >= dawdler_place { place + 1 } else { place }
}

// A delay becomes 80 ms if a carried motion is about that carrier, and otherwise stays as it was.
spec fn is_as_moved(was: Int, now: Int, is_dawdler: Bool, carried: Choice) -> Bool {
  is_hurried = if is_dawdler {
    carried.has(:elocution)
  } else {
    (carried.has(:tea) and was >= 900) or (carried.has(:pub_trip) and 80 < was < 900)
  }

  now == if is_hurried { 80 } else { was }
}

// No motion loses a carrier, or makes the crew so quick that the flame is left in the front van.
pub proof fn rerun_does_no_harm(day: Day, index: Int, dawdler: Bib, carried: Choice) {
  require 0 <= index < day.attempts.size

  spec attempt = rerun(day.attempts[index], dawdler, carried)
  claim is_whole_crew(attempt.line_up)
  claim every delay in attempt.delays { delay >= reaction_time }

  real = day.attempts[index]
  dawdler_place = real.place_of(dawdler)
  prove every was in 0..crew_size { attempt.line_up.has(real.line_up[was]) } by {
    now = if not carried.has(:front) or was < dawdler_place {
      was
    } else if was > dawdler_place {
      was - 1
    } else {
      crew_size - 1
    }

    prove attempt.line_up[now] == real.line_up[was]
  }
}

// The chart prints one line of bibs for all of a shouter's reruns, too.
pub proof fn reruns_share_a_line_up(a: Attempt, b: Attempt, dawdler: Bib, carried: Choice) {
  require a.line_up == b.line_up and a.line_up.has(dawdler)
  claim rerun(a, dawdler, carried).line_up == rerun(b, dawdler, carried).line_up
}
