import ./samples { cramped, late_at, tidy }

fn in_centimetres(attempt: Attempt) -> List<Int> {
  attempt.squashes().map(squash => squash / centimetre)
}

test "the shout goes from the tail to the head, one carrier at a time" {
  attempt = late_at(2)
  expect [0, 1, 2, 3, 4].map(place => attempt.heard_at(place)) == [4000, 4100, 4200, 5700, 5800]
  expect attempt.duration() == 9400
  expect Attempt { ..attempt, shouter: :mayor }.shouted_at() == 4700
}

test "a prompt crew is only nudged, and harder at speed" {
  expect in_centimetres(tidy()) == List.filled(40, 10)
  expect in_centimetres(Attempt { ..tidy(), speed: 1400 }) == List.filled(40, 14)
}

test "a pile-up starts at the late carrier, and fades toward the head" {
  expect in_centimetres(late_at(10))[9..16] == [10, 150, 110, 70, 30, 10, 10]
}

test "a short gap piles the tail up against the van" {
  expect in_centimetres(cramped())[..7] == [210, 170, 130, 90, 50, 10, 10]
  expect cramped().at(5000)[0].position == tail_room
}

// Walks the crew a millisecond at a time, and adds up the steps that each couldn't take.
fn walk_through(attempt: Attempt, until: Int) -> List<Carrier> {
  var positions = List.filled_by(41, place => 5_900_000 + place * 800_000)
  var shoves = List.filled(41, 0)
  var stopped = 0, countdown = attempt.shouted_at()
  for _ in 0..until {
    if countdown == 0 {
      if stopped == 40 { break }
      countdown = attempt.delays[stopped]
      stopped += 1
    }

    countdown -= 1
    for place in stopped..41 {
      limit = if place == 0 { 900_000 } else { positions[place - 1] + 300_000 }
      step = min(attempt.speed, positions[place] - limit)
      positions[place] -= step
      shoves[place] += attempt.speed - step
    }
  }

  List.filled_by(40, place => {
    lost = 800_000 - (positions[place + 1] - positions[place])
    Carrier { position: positions[place], squash: lost + shoves[place + 1] }
  })
}

test "any moment matches a crew that's walked there step by step" (attempt: Attempt, time: Time) {
  set_time_limit(120s)
  expect attempt.at(time) == walk_through(attempt, time)
}
