import ./samples { tidy }

test "a harder squash makes a fatter dot" (squash: u16, extra: u16) {
  expect dot_radius(Int(squash) * 1000) < dot_radius((Int(squash) + extra + 1) * 1000)
}

test "each dot is a circle in the middle of its column" {
  expect dots_path([metre / 3, metre])
    == "M 9 -3.5 a 3.5 3.5 0 1 0 0 7 a 3.5 3.5 0 1 0 0 -7 "
      + "M 27 -4.95 a 4.95 4.95 0 1 0 0 9.9 a 4.95 4.95 0 1 0 0 -9.9 "
}

test "the rows are laid out from top to bottom in the order that they're ranked" (
  year: Int,
  order: Order,
  lettering: Lettering,
) {
  layout = Layout(Day(year).attempts, order, lettering)
  heights = layout.ranking.map(index => layout.starts[index].y)
  for rank in 1..200 { expect heights[rank] - heights[rank - 1] > 3.5 }
  expect 0.0 < heights[0] and heights[199] < layout.height()
  if order != :shouter {
    expect layout.height() == [820.0, 852.6, 875.0][Int(lettering)]
  }
}

test "pointing at any of the 8,000 dots picks it, unless a neighbour's ink is there too" {
  set_time_limit(120s)
  attempts = Day(1974).attempts
  rows = attempts.map(row_of)
  order: Order = each(:time, :gap, :speed, :shouter)
  layout =
    Layout(attempts, order, if order == :shouter { each(:small, :medium, :large) } else { :small })
  for index, row in rows {
    for place, squash in row.dots {
      dot = Dot { index, place }
      expect layout.dot_at(layout.centre(dot), rows) == dot
      for (x, y) in [(1.0, 0.0), (-1.0, 0.0), (0.0, 1.0), (0.0, -1.0), (0.8, 0.6), (-0.8, -0.6)] {
        reach = dot_radius(squash) * 0.95
        rim = layout.centre(dot) + Point { x, y } * reach
        picked = layout.dot_at(rim, rows) else panic("there's ink here")
        if picked != dot {
          distance = (layout.centre(picked) - rim).length()
          expect distance <= dot_radius(rows[picked.index].dots[picked.place]) and distance <= reach
        }
      }
    }
  }
}

test "bare paper picks the nearest dot, but a margin or a heading picks none" {
  attempts = List.filled(200, tidy())
  (layout, rows) = (Layout(attempts, :time, :small), attempts.map(row_of))
  dot = Dot { index: 50, place: 7 }
  expect layout.dot_at(layout.centre(dot) + Point { x: each(-3.0, 3.0), y: each(-3.0, 3.0) }, rows)
    == dot
  expect layout.dot_at(Point { x: 49.0, y: 400.0 }, rows) is none
  expect layout.dot_at(Point { x: 400.0, y: 21.0 }, rows) is none
}

test "on the chart or off it, a point only picks a dot that's beside it" (
  order: Order,
  lettering: Lettering,
  x: i16,
  y: i16,
) {
  attempts = List.filled_by(200, index => Attempt { ..tidy(), shouter: Shouter.all[index % 5] })
  layout = Layout(attempts, order, lettering)
  point = Point { x: width / 2.0 + F64(x % 600), y: layout.height() / 2.0 + F64(y % 750) }
  if layout.dot_at(point, attempts.map(row_of)) is some(dot) {
    expect (layout.centre(dot) - point).length() <= 19.0
  }
}
