// Where the chart's rows and dots go, in the units of its SVG.
import ./attempt { Attempt, metre }
import ./crew { Place, Shouter, crew_size }
import ./day { Day }
import ./geometry { Point }
import ./inquiry { Row, row_of }
import ./lettering { Lettering }
import ./orders { Order, turns_of }

pub const width = 780.0
pub const margin = 54.0
pub const column_width = 18.0

// The middle of a column, measured from the row's start.
pub fn column_x(place: Place) -> F64 { (F64(place) + 0.5) * column_width }

// A dot's area follows the squash at first, and then levels off, as ink does when the dots meet.
pub fn dot_radius(squash: Int) -> F64 { 7.0 * (F64(squash) / F64(squash + metre)).sqrt() }

// A row's dots as one SVG path, since 8,000 separate circles would be too slow to shuffle.
pub fn dots_path(squashes: [Int]) -> Text {
  var path = ""
  for place, squash in squashes {
    radius = dot_radius(squash).round_to(2)
    arc = "a {radius} {radius} 0 1 0 0"
    path.add("M {column_x(place)} {-radius} {arc} {2.0 * radius} {arc} {-2.0 * radius} ")
  }

  path
}

// A run of rows under one heading. `first` is the index of its top attempt.
pub data Block { key first: Int, top: F64, bottom: F64 }

pub data Layout {
  // The attempts' indexes, from the top down.
  ranking: List<Int>,
  // Where each row begins, by its attempt's index.
  starts: List<Point>,
  blocks: List<Block>,
  // The room under the last block.
  overhang: F64,
}

pub fn Layout.new(attempts: [Attempt], order: Order, lettering: Lettering) -> Layout {
  claim result.ranking == order.ranking(attempts)

  // Each shouter has a block, which is headed by one of their own attempts.
  claim if order == :shouter {
    result.blocks.size == Shouter.all.size and every i, block in result.blocks {
      0 <= block.first < attempts.size and attempts[block.first].shouter == Shouter.all[i]
    }
  }

  ranking = order.ranking(attempts)
  runs: List<List<Int>> = if order == :shouter {
    Shouter.all.map(shouter => turns_of(shouter, attempts))
  } else {
    [ranking]
  }

  // A shouter's rows are packed a little closer, which makes some of the room for their bibs.
  (heading_height, pitch, overhang) = if order == :shouter {
    (lettering.height(), 3.55, 0.0)
  } else {
    (lettering.axis_height(), 3.99, lettering.overhang())
  }

  var starts = List.filled(attempts.size, Point {}), blocks = List<Block>()
  for run in runs {
    top = (blocks.last()?.bottom else 0.0) + heading_height
    blocks.push(Block { first: run[0], top, bottom: top + F64(run.size) * pitch })
    for rank, index in run {
      starts[index] = Point { x: margin + nudge(rank), y: top + (F64(rank) + 0.5) * pitch }
    }
  }

  Layout { ranking, starts, blocks, overhang }
}

pub fn Layout.height(self) -> F64 { @blocks[@blocks.size - 1].bottom + @overhang }

// The inquiry reads each row's own bibs. Those aren't printed, but they're the same as the ones
// that head its shouter's block.
pub proof fn headings_fit_their_rows(day: Day, lettering: Lettering) {
  claim if Layout.new(day.attempts, :shouter, lettering) returns layout {
    every attempt in day.attempts {
      row_of(attempt).bibs == day.attempts[layout.blocks[Int(attempt.shouter)].first].line_up
    }
  }
}

// Alternate rows are nudged left and right, so that the dots nest as they do in a printer's screen.
fn nudge(rank: Int) -> F64 {
  column_width / (if rank % 2 == 0 { -4.0 } else { 4.0 })
}

// One carrier in one attempt.
pub data Dot { index: Int, place: Place }

pub fn Layout.centre(self, dot: Dot) -> Point {
  @starts[dot.index] + Point { x: column_x(dot.place) }
}

// The dot whose ink is at this point, since a fat one reaches more than halfway to its neighbours.
// On bare paper it's the nearest dot, or none over a margin or a heading.
pub fn Layout.dot_at(self, point: Point, rows: [Row]) -> Dot? {
  nearby = @dots_near(point)
  inked =
    nearby.first_where(dot => @distance(dot, point) <= dot_radius(rows[dot.index].dots[dot.place]))
  if inked is not none { return inked }
  if not @blocks.any(block => block.top <= point.y <= block.bottom) { return none }
  if not (margin - column_width / 4.0 <= point.x <= width) { return none }
  nearby.first()
}

// The nearest dot of each row that passes close by, nearest first.
fn Layout.dots_near(self, point: Point) -> List<Dot> {
  var dots = List<Dot>()
  for index, start in @starts {
    if (start.y - point.y).abs() > column_width { continue }
    column = (point.x - start.x) / column_width
    dots.push(Dot { index, place: column.floor().to_int_clamped(0, crew_size - 1) })
  }

  dots.sorted_by(dot => @distance(dot, point))
}

fn Layout.distance(self, dot: Dot, point: Point) -> F64 { (@centre(dot) - point).length() }

// Moves by rows as they're printed, and stops at the chart's edges.
pub fn Layout.step(self, dot: Dot, down: Int, right: Int) -> Dot {
  rank = @ranking.find(dot.index) else panic("every attempt has a row")
  Dot {
    index: @ranking[(rank + down).clamp(0, @ranking.size - 1)],
    place: (dot.place + right).clamp(0, crew_size - 1),
  }
}
