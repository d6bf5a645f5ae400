import ./committee { dents, flattenings }
import ./models { clear_rows, has_faint_edge }
import ./stripes { suspects }

test "a day has 200 numbered attempts, 40 for each shouter, with the whole crew in each" {
  day = Day(each(1, 2, 2027))
  expect day.attempts.map(attempt => attempt.number) == List.filled_by(200, i => i + 1)
  for shouter in Shouter.all {
    expect day.attempts.count(attempt => attempt.shouter == shouter) == 40
  }

  for attempt in day.attempts { expect Set.of(attempt.line_up).size == 40 }
}

fn times_late(day: Day, bib: Bib) -> Int {
  day.attempts.count(attempt => attempt.is_late(attempt.line_up.find(bib) else panic("missing")))
}

test "only the dawdler is always late, though others often are" {
  day = Day(each(1, 2, 2027))
  others = in_bib_order().filter(bib => bib != day.dawdler and bib != day.last_years_dawdler)
  expect times_late(day, day.dawdler) == 200
  expect 15 <= (others.map(bib => times_late(day, bib)).max() else 0) <= 100
  if day.last_years_dawdler is some(bib) { expect 160 <= times_late(day, bib) < 200 }
}

test "the dawdler stands somewhere else for each shouter" {
  day = Day(each(1, 2, 2027))
  expect Set.of(day.attempts.map(attempt => attempt.line_up.find(day.dawdler) else 0)).size == 5
}

test "a seed always gives the same day, and another seed gives another" {
  expect Day(7).attempts == Day(7).attempts
  expect Day(7).attempts != Day(8).attempts
}

fn first_deal(year: Int) -> Day {
  var rng = random.new(year)
  dawdler = rng.between(1, crew_size)
  deal(edit rng, dawdler)
}

// Dealing again mustn't cover up a change that makes the stripes unreliable.
test "in any year, the first deal has one answer, and stands unless an edge is faint" (year: Int) {
  first = first_deal(year)
  expect suspects(first.attempts) == [first.dawdler]
  expect (fair_deal(year).attempts != first.attempts) == has_faint_edge(first.attempts)
}

test "the first deal stands for a thousand years" {
  set_time_limit(120s)
  for year in 1974..2974 { expect fair_deal(year).attempts == first_deal(year).attempts }
}

test "a year that's dealt a faint edge with no help from the relapse keeps its dawdler" {
  (year, dawdler) = each((724_749, 12), (1_123_546, 37), (2_439_074, 39))
  expect first_deal(year).dawdler == dawdler and has_faint_edge(first_deal(year).attempts)
  expect Day(year).dawdler == dawdler and not has_faint_edge(Day(year).attempts)
}

// These were the dawdlers before anybody relapsed.
test "each year keeps its dawdler, who is next year's last year's dawdler" {
  dawdlers: List<Bib> = [
    21, 10, 38, 21, 12, 14, 9, 34, 27, 8, 10, 32, 37, 26, 10, 21, 30, 16, 33, 12, 24, 13, 29, 16, 5,
    38, 39, 21, 17, 5,
  ]
  for i, dawdler in dawdlers {
    day = Day(1974 + i)
    expect day.dawdler == dawdler and day.last_years_dawdler == dawdlers.get(i - 1)
  }
}

// One shouter's turns, once the relapser has changed places with whoever stood there.
fn with_relapser_at(turns: [Attempt], relapser: Bib, to: Int) -> List<Attempt> {
  var changed: List<Attempt> = turns
  for edit attempt in changed {
    from = attempt.place_of(relapser)
    (attempt.line_up[from], attempt.line_up[to]) = (attempt.line_up[to], relapser)
    attempt.delays[to] = 1500
  }

  changed
}

// The README's words: their own place, then each one toward the tail, then just past the dawdler.
fn model_block(turns: [Attempt], relapser: Bib, dawdler: Bib) -> List<Attempt> {
  shouter = turns[0].shouter
  if shouter == :vicar or relapser == dawdler { return turns }
  for place in reverse 0..=turns[0].place_of(relapser) {
    block = with_relapser_at(turns, relapser, place)
    if clear_rows(block, shouter, dawdler) >= 25 { return block }
  }

  with_relapser_at(turns, relapser, turns[0].place_of(dawdler) + 1)
}

// Returns how many of the day's line-ups had to change.
fn check_relapse(year: Int) -> Int {
  (day, dealt) = (Day(year), fair_deal(year))
  relapser = Day(year - 1).dawdler
  expect day.dawdler == dealt.dawdler and day.last_years_dawdler == relapser
  expect suspects(day.attempts) == [day.dawdler]

  var changed = 0
  for shouter in Shouter.all {
    was = dealt.attempts.filter(attempt => attempt.shouter == shouter)
    now = day.attempts.filter(attempt => attempt.shouter == shouter)
    expect now == model_block(was, relapser, day.dawdler)
    if now[0].line_up != was[0].line_up { changed += 1 }
  }

  changed
}

test "a day differs from its deal only by the relapse, and by line-ups that would hide the dawdler" {
  set_time_limit(120s)
  expect List.filled_by(30, i => 1975 + i).filter(year => check_relapse(year) > 0)
    == [1980, 1982, 1984, 1986, 1987, 1995, 1999, 2001, 2002]
  for year in 2005..2200 { _ = check_relapse(year) }
}

test "so does a day in the far future" (years_on: u32) { _ = check_relapse(1975 + Int(years_on)) }

test "nobody relapses in 1974, or in 2076, when Owen Pugh is the dawdler again" {
  (year, last_years) = each((1974, none), (2076, some(15)))
  expect Day(year).attempts == fair_deal(year).attempts
  expect Day(year).last_years_dawdler == last_years
}

// Counted from 1 at the tail.
fn column_of(day: Day, shouter: Shouter, bib: Bib) -> Int {
  day.attempts.filter(attempt => attempt.shouter == shouter)[0].place_of(bib) + 1
}

fn figures(day: Day) -> (Int, Int) { (flattenings(day.attempts), dents(day.attempts)) }

test "in 1980 Norma moves two columns for the Lollipop Man" {
  expect column_of(fair_deal(1980), :lollipop_man, 14) == 20
  expect column_of(Day(1980), :lollipop_man, 14) == 18 and figures(Day(1980)).0 == 2455
}

test "in 1984 only the Major's line-up changes" {
  expect column_of(fair_deal(1984), :major, 8) == 19 and column_of(Day(1984), :major, 8) == 16
  expect check_relapse(1984) == 1 and clear_rows(Day(1984).attempts, :major, 10) == 31
}

test "in 1986 Femi moves twice, and once leaves exactly 25 rows clear" {
  day = Day(1986)
  expect column_of(day, :major, 32) == 5 and column_of(day, :lollipop_man, 32) == 23
  expect clear_rows(day.attempts, :major, 37) == 30
  expect clear_rows(day.attempts, :lollipop_man, 37) == 25
  expect figures(day) == (2466, 155)
}

test "in 1999 no place toward the tail will do for the Mayor, so Enid stands just past Len" {
  day = Day(1999)
  expect column_of(fair_deal(1999), :mayor, 18) == 11
  expect column_of(day, :mayor, 18) == column_of(fair_deal(1999), :mayor, 5)
  expect column_of(day, :mayor, 5) == 11 and column_of(day, :mayor, 38) == 10
  expect column_of(day, :major, 5) == 26 and column_of(day, :lollipop_man, 5) == 19
  expect figures(day) == (2591, 149)
}
