test "a day has 200 numbered attempts, 40 for each shouter, with the whole crew in each" {
  day = Day(each(1, 2, 2027))
  expect day.attempts.map(attempt => attempt.number) == List.filled_by(200, i => i + 1)
  for shouter in Shouter.all {
    expect day.attempts.count(attempt => attempt.shouter == shouter) == 40
  }

  for attempt in day.attempts { expect Set.of(attempt.line_up).size == 40 }
}

fn times_late(day: Day, bib: Bib) -> Int {
  day.attempts.count(attempt => attempt.is_late(attempt.line_up.find(bib) else panic("missing")))
}

test "only the dawdler is always late, though others often are" {
  day = Day(each(1, 2, 2027))
  others = in_bib_order().filter(bib => bib != day.dawdler and bib != day.last_years_dawdler)
  expect times_late(day, day.dawdler) == 200
  expect 15 <= (others.map(bib => times_late(day, bib)).max() else 0) <= 100
  if day.last_years_dawdler is some(bib) { expect 160 <= times_late(day, bib) < 200 }
}

test "the dawdler stands somewhere else for each shouter" {
  day = Day(each(1, 2, 2027))
  expect Set.of(day.attempts.map(attempt => attempt.line_up.find(day.dawdler) else 0)).size == 5
}

test "a seed always gives the same day, and another seed gives another" {
  expect Day(7).attempts == Day(7).attempts
  expect Day(7).attempts != Day(8).attempts
}

// Dealing again mustn't cover up a change that makes the stripes unreliable.
test "in any year, the first deal is already a fair puzzle" (year: Int) {
  var rng = random.new(year)
  expect fair_deal(year).attempts == deal(edit rng).attempts
}

// These were the dawdlers before anybody relapsed.
test "each year keeps its dawdler, who is next year's last year's dawdler" {
  dawdlers: List<Bib> = [
    21, 10, 38, 21, 12, 14, 9, 34, 27, 8, 10, 32, 37, 26, 10, 21, 30, 16, 33, 12, 24, 13, 29, 16, 5,
    38, 39, 21, 17, 5,
  ]
  for i, dawdler in dawdlers {
    day = Day(1974 + i)
    expect day.dawdler == dawdler and day.last_years_dawdler == dawdlers.get(i - 1)
  }
}

// In how many of one shouter's turns the carrier just tailward of this one isn't flattened.
fn clear_rows(attempts: [Attempt], shouter: Shouter, bib: Bib) -> Int {
  turns = attempts.filter(attempt => attempt.shouter == shouter)
  turns.count(attempt => attempt.squashes()[attempt.place_of(bib) - 1] <= 500_000)
}

fn has_faint_edge(day: Day) -> Bool {
  Shouter.all.any(shouter => clear_rows(day.attempts, shouter, day.dawdler) < 25)
}

test "the dawdler's stripe has a clear edge in every block, for a thousand years" {
  set_time_limit(120s)
  expect List.filled_by(1000, i => 1974 + i).count(year => has_faint_edge(Day(year))) == 0
}

test "so it has in any year" (year: Int) { expect not has_faint_edge(Day(year)) }

// The ticket's words, with no care for the puzzle.
fn plain_relapse(year: Int) -> List<Attempt> {
  var attempts = fair_deal(year).attempts
  relapser = Day(year - 1).dawdler
  if relapser == fair_deal(year).dawdler { return attempts }
  for edit attempt in attempts {
    if attempt.shouter != :vicar { attempt.delays[attempt.place_of(relapser)] = 1500 }
  }

  attempts
}

// Returns how many of the day's line-ups had to change.
fn check_relapse(year: Int) -> Int {
  (day, dealt, plain) = (Day(year), fair_deal(year), plain_relapse(year))
  relapser = Day(year - 1).dawdler
  expect day.dawdler == dealt.dawdler and day.last_years_dawdler == relapser
  expect suspects(day.attempts) == [day.dawdler]

  var changed = Set<Shouter>()
  for index, attempt in day.attempts {
    if attempt == plain[index] { continue }
    _ = changed.add(attempt.shouter)
    var wanted = copy dealt.attempts[index]
    (from, to) = (wanted.place_of(relapser), attempt.place_of(relapser))
    (wanted.line_up[from], wanted.line_up[to]) = (wanted.line_up[to], relapser)
    wanted.delays[to] = 1500
    expect attempt == wanted and attempt.shouter != :vicar and to < from
  }

  // Putting any one line-up back would lose the dawdler's stripe.
  for shouter in changed {
    others = day.attempts.filter(attempt => attempt.shouter != shouter)
    expect suspects(others + plain.filter(attempt => attempt.shouter == shouter)).is_empty()
  }

  changed.size
}

test "a day differs from its deal only by the relapse, and by line-ups that would hide the dawdler" {
  set_time_limit(120s)
  expect List.filled_by(30, i => 1975 + i).filter(year => check_relapse(year) > 0)
    == [1982, 1986, 1999, 2001]
  for year in 2005..2200 { _ = check_relapse(year) }
}

test "so does a day in the far future" (years_on: u32) { _ = check_relapse(1975 + Int(years_on)) }

test "nobody relapses in 1974, or in 2076, when Owen Pugh is the dawdler again" {
  (year, last_years) = each((1974, none), (2076, some(15)))
  expect Day(year).attempts == fair_deal(year).attempts
  expect Day(year).last_years_dawdler == last_years
}
