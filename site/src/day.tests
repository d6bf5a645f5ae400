test "a day has 200 numbered attempts, 40 for each shouter, with the whole crew in each" {
  day = Day(each(1, 2, 2027))
  expect day.attempts.map(attempt => attempt.number) == List.filled_by(200, i => i + 1)
  for shouter in Shouter.all {
    expect day.attempts.count(attempt => attempt.shouter == shouter) == 40
  }

  for attempt in day.attempts { expect Set.of(attempt.line_up).size == 40 }
}

fn times_late(day: Day, bib: Bib) -> Int {
  day.attempts.count(attempt => attempt.is_late(attempt.line_up.find(bib) else panic("missing")))
}

test "only the dawdler is always late, though others often are" {
  day = Day(each(1, 2, 2027))
  counts = List.filled_by(40, i => times_late(day, i + 1)).sorted()
  expect times_late(day, day.dawdler) == 200
  expect 15 <= counts[38] <= 100
}

test "the dawdler stands somewhere else for each shouter" {
  day = Day(each(1, 2, 2027))
  expect Set.of(day.attempts.map(attempt => attempt.line_up.find(day.dawdler) else 0)).size == 5
}

test "a seed always gives the same day, and another seed gives another" {
  expect Day(7).attempts == Day(7).attempts
  expect Day(7).attempts != Day(8).attempts
}

// Dealing again mustn't cover up a change that makes the stripes unreliable.
test "in any year, the first deal is already a fair puzzle" (year: Int) {
  var rng = random.new(year)
  expect Day(year).attempts == deal(edit rng).attempts
}

// These were the dawdlers before anybody relapsed.
test "each year keeps its dawdler, who is next year's last year's dawdler" {
  dawdlers: List<Bib> = [
    21, 10, 38, 21, 12, 14, 9, 34, 27, 8, 10, 32, 37, 26, 10, 21, 30, 16, 33, 12, 24, 13, 29, 16, 5,
    38, 39, 21, 17, 5,
  ]
  for i, dawdler in dawdlers {
    day = Day(1974 + i)
    expect day.dawdler == dawdler and day.last_years_dawdler == dawdlers.get(i - 1)
  }
}
