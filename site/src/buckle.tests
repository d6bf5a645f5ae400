import ./day { Day }
import ./samples { late_at, tidy }

test "the dragon starts with its tail in the bay and its head in the road" {
  spots = pose(tidy(), 0)
  expect spots[0] == Spot { x: 590, y: 0 } and spots[39] == Spot { x: 3710, y: 290 }
}

test "a nudged dragon pleats, and a pile-up bulges toward the stall" {
  spots = pose(late_at(10), 20_000)
  expect spots[..4].map(spot => spot.y) == [-7, 7, -7, 7]
  expect spots.min_by(spot => spot.y) == spots[10]
  expect spots[10].y < -150
}

test "the cloth holds back a carrier who's flung too far" {
  expect tether(Spot { x: 0, y: 0 }, Spot { x: 69, y: 500 }) == Spot { x: 69, y: 92 }
}

fn check_front_van(attempt: Attempt, time: Time) {
  for spot in pose(attempt, time) {
    expect spot.x < attempt.gap / centimetre - 70 or spot.y > 180
  }
}

test "nobody walks through the front van in 1974" {
  for attempt in Day(1974).attempts {
    for time in 0..16_000 by 500 { check_front_van(attempt, time) }
  }
}

test "nobody walks through the front van in any attempt" (attempt: Attempt) {
  for time in 0..attempt.duration() + 100 by 100 { check_front_van(attempt, time) }
}
