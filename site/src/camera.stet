// The replay's camera starts wide, closes in to follow the shout, and pulls back at the end.
import ./attempt { Attempt, Time, centimetre }
import ./film { first_frame, last_frame }
import ./geometry { Point, ease }

// The stretch of street that's in view, in centimetres.
pub data Shot { left: F64, width: F64 }
pub Shot is vector

pub const wide_shot = Shot { left: -580.0, width: 4640.0 }

// The action reaches from the balloons over the stall to the band on the far side of the road.
const middle_y = 30.0
const action_height = 1080.0

// The point that's shown halfway down the frame's left edge.
pub fn Shot.left_edge(self) -> Point { Point { x: @left, y: middle_y } }

// The box is a sliver, so the width sets the scale, and the frame shows as much height as it has.
pub fn Shot.view_box(self) -> Text {
  "{@left.round_to(1)} {middle_y - 1.0} {@width.round_to(1)} 2"
}

// A small frame needs a closer look, but a shallow one has to stand back to get the action in.
pub fn close_up_width(frame_width: F64, frame_height: F64) -> F64 {
  legible = (frame_width * 2.5).clamp(1400.0, 3000.0)
  min(max(legible, action_height * frame_width / max(frame_height, 1.0)), wide_shot.width)
}

pub fn shot_at(attempt: Attempt, time: Time, width: F64) -> Shot {
  opening = F64(first_frame(attempt))
  closeness = ease(F64(time), opening + 200.0, opening + 1600.0)
    - ease(F64(time), F64(attempt.duration()), F64(last_frame(attempt)))
  left = shout_position(attempt, time) - width * 0.45
  furthest = wide_shot.left + (wide_shot.width - width)
  close_up = Shot { left: left.clamp(wide_shot.left, furthest), width }
  wide_shot + (close_up - wide_shot) * closeness
}

// Each hop from one carrier to the next is spread over two seconds, so that the camera glides.
fn shout_position(attempt: Attempt, time: Time) -> F64 {
  var position = 0.0, previous = 0
  for place, carrier in attempt.at(attempt.duration()) {
    position += F64(carrier.position - previous)
      * ease(F64(time - attempt.heard_at(place)), -1000.0, 1000.0)
    previous = carrier.position
  }

  position / F64(centimetre)
}
