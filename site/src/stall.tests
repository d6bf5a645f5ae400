import ./samples { late_at, tidy }

test "a crate is hit only by a body that reaches it" {
  expect fruit_at(Spot { x: 200, y: -126 }) == Fruit.melons
  expect fruit_at(Spot { x: 2299, y: -126 }) == Fruit.apricots
  expect fruit_at(Spot { x: 200, y: -125 }) is none
  expect fruit_at(Spot { x: each(199, 2300), y: -200 }) is none
}

test "a prompt crew leaves the fruit alone" { expect knocks(tidy()).is_empty() }

// Place 10 stops 8.9 m from the van after 5 seconds, and the next three pile in 30 cm apart.
test "a pile-up knocks over the crates beside it, once it has built up" {
  found = knocks(late_at(10))
  expect found.keys() == [Fruit.apples, Fruit.cherries]
  expect found.all((_, time) => 5500 < time <= 6800)
}
