test "a harder squash makes a fatter dot" (squash: u16, extra: u16) {
  expect dot_radius(Int(squash) * 1000) < dot_radius((Int(squash) + extra + 1) * 1000)
}

test "each dot is a circle in the middle of its column" {
  expect dots_path([metre / 3, metre])
    == "M 9 -3.5 a 3.5 3.5 0 1 0 0 7 a 3.5 3.5 0 1 0 0 -7 "
      + "M 27 -4.95 a 4.95 4.95 0 1 0 0 9.9 a 4.95 4.95 0 1 0 0 -9.9 "
}
