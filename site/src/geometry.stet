// Points on the screen, and smooth ways to get from one value to another.

pub data Point { x: F64 = 0.0, y: F64 = 0.0 }
pub Point is vector

pub fn Point.length(self) -> F64 { @x.hypot(@y) }
pub fn Point.degrees(self) -> F64 { @y.atan2(@x).to_degrees() }

// As SVG writes it.
pub fn Point.pair(self) -> Text { "{@x.round_to(1)} {@y.round_to(1)}" }

// Rises gently from 0 to 1 as `value` goes from `from` to `to`.
pub fn ease(value: F64, from: F64, to: F64) -> F64 {
  share = ((value - from) / (to - from)).clamp(0.0, 1.0)
  share * share * (3.0 - 2.0 * share)
}
