test "the head end lifts first, and every dot lands in its place" {
  flight = Flight {
    from: List.filled_by(40, i => Blot { centre: Point { x: F64(i) }, radius: 1.0 }),
    to: List.filled_by(40, i => Blot { centre: Point { x: F64(2 * i), y: 500.0 }, radius: 2.0 }),
  }

  expect flight.at(0.0) == flight.from
  expect flight.at(0.3)[0] == flight.from[0] and flight.at(0.3)[39] != flight.from[39]
  for place, blot in flight.at(1.0) {
    expect (blot.centre - flight.to[place].centre).length() < 0.001
  }
}
