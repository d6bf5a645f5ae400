// The replay's timing and commentary.
import ./attempt { Attempt, Time, metre }
import ./crew { Bib, Place, crew_size, name_of }

// The slider moves by this many milliseconds, so the film begins and ends on a multiple of it.
pub const notch = 50

// Nothing happens in the first two metres, so the film skips them.
pub fn first_frame(attempt: Attempt) -> Time {
  claim result < attempt.shouted_at() and not attempt.is_in_van(result) and result % notch == 0

  (2 * metre / attempt.speed).round_down(notch)
}

// It runs on a little, for the fruit to stop rolling.
pub fn last_frame(attempt: Attempt) -> Time {
  claim result > attempt.duration() and result % notch == 0

  // There's always time to read the cry.
  claim result >= attempt.shouted_at() + 1500

  attempt.duration().round_up(notch) + 1500
}

// Who has heard the shout and hasn't yet passed it on.
pub fn messenger(attempt: Attempt, time: Time) -> Place? {
  for place in 0..crew_size {
    if attempt.heard_at(place) <= time < attempt.heard_at(place + 1) { return place }
  }

  none
}

// The band stands beside the carriers whom it drowns out.
pub fn band_position(attempt: Attempt) -> Int? {
  deafened = List.filled_by(crew_size, place => place).filter(place => attempt.is_deafened(place))
  attempt.at(attempt.duration())[try deafened.get(deafened.size / 2)].position
}

pub fn commentary(attempt: Attempt, time: Time, is_secret: Bool) -> Text {
  claim never panics

  if time >= attempt.duration() { return "The dragon has stopped." }
  place = messenger(attempt, time) else {
    return if attempt.is_in_van(time) {
      "That was the van. Nobody has said stop."
    } else {
      "All is going well."
    }
  }

  if attempt.is_late(place) {
    who = if is_secret { "Somebody" } else { name_of(attempt.line_up[place]) }
    "{who} has stopped, and is keeping it quiet."
  } else {
    "The word goes down the dragon."
  }
}

// While there's a secret to keep, the commentary is the same whoever stands where.
pub proof fn commentary_keeps_the_secret(attempt: Attempt, line_up: [Bib; crew_size], time: Time) {
  claim commentary(Attempt { ..attempt, line_up }, time, is_secret: true)
    == commentary(attempt, time, is_secret: true)
}
