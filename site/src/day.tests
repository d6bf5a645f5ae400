import ./models { has_faint_edge }
import ./stripes { suspects }

test "a day has 200 numbered attempts, 40 for each shouter, with the whole crew in each" {
  day = Day(each(1, 2, 2027))
  expect day.attempts.map(attempt => attempt.number) == List.filled_by(200, i => i + 1)
  for shouter in Shouter.all {
    expect day.attempts.count(attempt => attempt.shouter == shouter) == 40
  }

  for attempt in day.attempts { expect Set.of(attempt.line_up).size == 40 }
}

fn times_late(day: Day, bib: Bib) -> Int {
  day.attempts.count(attempt => attempt.is_late(attempt.line_up.find(bib) else panic("missing")))
}

test "only the dawdler is always late, though others often are" {
  day = Day(each(1, 2, 2027))
  others = in_bib_order().filter(bib => bib != day.dawdler and bib != day.last_years_dawdler)
  expect times_late(day, day.dawdler) == 200
  expect 15 <= (others.map(bib => times_late(day, bib)).max() else 0) <= 100
  if day.last_years_dawdler is some(bib) { expect 160 <= times_late(day, bib) < 200 }
}

test "the dawdler stands somewhere else for each shouter" {
  day = Day(each(1, 2, 2027))
  expect Set.of(day.attempts.map(attempt => attempt.line_up.find(day.dawdler) else 0)).size == 5
}

test "a seed always gives the same day, and another seed gives another" {
  expect Day(7).attempts == Day(7).attempts
  expect Day(7).attempts != Day(8).attempts
}

// The day before anybody has relapsed, for relapse.tests.
pub fn as_dealt(year: Int) -> List<Attempt> { fair_deal(year).attempts }

fn first_deal(year: Int) -> Day {
  var rng = random.new(year)
  dawdler = rng.between(1, crew_size)
  deal(edit rng, dawdler)
}

// Dealing again mustn't cover up a change that makes the stripes unreliable.
test "in any year, the first deal has one answer, and stands unless an edge is faint" (year: Int) {
  first = first_deal(year)
  expect suspects(first.attempts) == [first.dawdler]
  expect (fair_deal(year).attempts != first.attempts) == has_faint_edge(first.attempts)
}

test "none of the first thousand years has to be dealt again" {
  set_time_limit(120s)
  for year in 1974..2974 { expect fair_deal(year).attempts == first_deal(year).attempts }
}

test "a year that's dealt a faint edge with no help from the relapse keeps its dawdler" {
  (year, dawdler) = each((724_749, 12), (1_123_546, 37), (2_439_074, 39))
  expect first_deal(year).dawdler == dawdler and has_faint_edge(first_deal(year).attempts)
  expect Day(year).dawdler == dawdler and not has_faint_edge(Day(year).attempts)
}

test "the first thirty years have their known dawdlers, and each is remembered the year after" {
  dawdlers: List<Bib> = [
    21, 10, 38, 21, 12, 14, 9, 34, 27, 8, 10, 32, 37, 26, 10, 21, 30, 16, 33, 12, 24, 13, 29, 16, 5,
    38, 39, 21, 17, 5,
  ]
  for i, dawdler in dawdlers {
    day = Day(1974 + i)
    expect day.dawdler == dawdler and day.last_years_dawdler == dawdlers.get(i - 1)
  }
}
