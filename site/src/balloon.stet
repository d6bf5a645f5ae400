// The size and place of a speech balloon, in the street's centimetres.
import ./camera { Shot }
import ./geometry { Point }

pub const type_size = 66.0
const least_pixels = 12.0
const margin = 10.0

pub fn half_width(words: Str) -> F64 { F64(40 + words.char_count() * 14) }

// The balloon points at `speaker`, and is slid `shift` to their right. Then it's enlarged by
// `zoom`.
pub data Placing { speaker: Point, shift: F64 = 0.0, zoom: F64 = 1.0 }

// The camera leaves the shouter behind, so their words follow it along the frame's left edge. They
// also grow when the shot is too wide for them to be read.
pub fn keep_readable(speaker: Point, words: Str, shot: Shot, frame_width: F64) -> Placing {
  zoom = max(1.0, least_pixels / type_size * shot.width / frame_width)
  edge = shot.left + margin
  x = max(speaker.x, edge)
  Placing {
    speaker: Point { x, y: speaker.y },
    shift: max(0.0, half_width(words) - (x - edge) / zoom),
    zoom,
  }
}
