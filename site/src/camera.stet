// The replay's camera starts wide, closes in to follow the shout, and pulls back at the end.
import ./attempt { Attempt, Time, centimetre }
import ./film { first_frame, last_frame }
import ./geometry { Point, ease }

// The stretch of street that's in view, in centimetres.
pub data Shot { left: F64, width: F64 }
pub Shot is vector

pub const wide_shot = Shot { left: -580.0, width: 4640.0 }

const middle_y = -40.0

// The point that's shown halfway down the frame's left edge.
pub fn Shot.left_edge(self) -> Point { Point { x: @left, y: middle_y } }

// The box is a sliver, so the width sets the scale, and the frame shows as much height as it has.
pub fn Shot.view_box(self) -> Text {
  "{@left.round_to(1)} {middle_y - 1.0} {@width.round_to(1)} 2"
}

// A small screen needs a closer look.
pub fn close_up_width(window_width: Int) -> F64 { (F64(window_width) * 2.3).clamp(1400.0, 3000.0) }

pub fn shot_at(attempt: Attempt, time: Time, width: F64) -> Shot {
  opening = F64(first_frame(attempt))
  closeness = ease(F64(time), opening + 200.0, opening + 1600.0)
    - ease(F64(time), F64(attempt.duration()), F64(last_frame(attempt)))
  close_up = Shot { left: max(shout_position(attempt, time) - width * 0.45, wide_shot.left), width }
  wide_shot + (close_up - wide_shot) * closeness
}

// Each hop from one carrier to the next is spread over two seconds, so that the camera glides.
fn shout_position(attempt: Attempt, time: Time) -> F64 {
  var position = 0.0, previous = 0
  for place, carrier in attempt.at(attempt.duration()) {
    position += F64(carrier.position - previous)
      * ease(F64(time - attempt.heard_at(place)), -1000.0, 1000.0)
    previous = carrier.position
  }

  position / F64(centimetre)
}
