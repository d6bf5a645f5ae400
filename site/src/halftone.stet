// Where the chart's rows and dots go, in the units of its SVG.
import ./attempt { metre }
import ./crew { Place, crew_size }
import ./geometry { Point }

pub const width = 780.0
pub const height = 820.0
pub const margin = 48.0
pub const heading_height = 22.0
pub const column_width = 18.0

// The middle of a column, measured from the row's start.
pub fn column_x(place: Place) -> F64 { (F64(place) + 0.5) * column_width }

// A dot's area follows the squash at first, and then levels off, as ink does when the dots meet.
pub fn dot_radius(squash: Int) -> F64 { 7.0 * (F64(squash) / F64(squash + metre)).sqrt() }

// A row's dots as one SVG path, since 8,000 separate circles would be too slow to shuffle.
pub fn dots_path(squashes: [Int]) -> Text {
  var path = ""
  for place, squash in squashes {
    radius = dot_radius(squash).round_to(2)
    arc = "a {radius} {radius} 0 1 0 0"
    path.add("M {column_x(place)} {-radius} {arc} {2.0 * radius} {arc} {-2.0 * radius} ")
  }

  path
}

// Alternate rows are nudged left and right, so that the dots nest as they do in a printer's screen.
pub fn row_start(rank: Int, count: Int) -> Point {
  nudge = column_width / (if rank % 2 == 0 { -4.0 } else { 4.0 })
  pitch = (height - heading_height) / F64(count)
  Point { x: margin + nudge, y: heading_height + (F64(rank) + 0.5) * pitch }
}
