import ./damage { dents, flattenings }
import ./day { Day, as_dealt }
import ./models { clear_rows, dawdler_of }
import ./samples { late_at }
import ./stripes { is_fair_puzzle, suspects }

// The shouters take forty turns each, in rotation, and the Vicar goes second.
fn plain_day(speed: Int, dawdler: Bib = 11) -> List<Attempt> {
  List.filled_by(200, index => Attempt {
    ..late_at(dawdler - 1),
    shouter: Shouter.all[index % 5],
    speed,
  })
}

// For all but the Vicar, this carrier changes places with whoever stood there, and is late.
fn with_relapser(take attempts: List<Attempt>, bib: Bib, place: Place) -> List<Attempt> {
  for edit attempt in attempts {
    if attempt.shouter == :vicar { continue }
    attempt.line_up.swap(attempt.place_of(bib), place)
    attempt.delays[place] = 1500
  }

  attempts
}

test "the relapser takes 1.5 seconds for all but the Vicar, wherever they stand" {
  bib: Bib = each(1, 5, 7, 12, 40)
  expect relapse(plain_day(1000), bib, 11) == with_relapser(plain_day(1000), bib, bib - 1)
}

// The dots after the relapser's are 62 and 19 cm at 0.70 m/s. At 1 m/s they go 110, 70, 30, and at
// 1.40 m/s they go 174, 138, 102, 66, 30. Over 50 cm is flattened.
test "a relapser who would bury the dawdler's stripe stands just far enough tailward" {
  (speed, bib, place) = each((700, 10, 7), (700, 9, 7), (1000, 10, 6), (1000, 8, 6), (1400, 10, 4))
  wanted = with_relapser(plain_day(speed), bib, place)
  expect relapse(plain_day(speed), bib, 11) == wanted and is_fair_puzzle(wanted, 11)
}

test "a relapser goes as far as the tail, and failing that stands just headward of the dawdler" {
  (dawdler, place) = each((7, 0), (6, 6))
  wanted = with_relapser(plain_day(1400, dawdler: dawdler), 3, place)
  expect relapse(plain_day(1400, dawdler: dawdler), 3, dawdler) == wanted
  expect is_fair_puzzle(wanted, dawdler)
}

test "a relapser who was always late for the Vicar is prompt in the first of those turns" {
  var dealt = plain_day(1000)
  for index in 1..200 by 5 { dealt[index].delays[30] = 1700 }
  var wanted = with_relapser(dealt, 31, 30)
  wanted[1].delays[30] = 55
  expect relapse(dealt, 31, 11) == wanted and is_fair_puzzle(wanted, 11)
}

// The README's words: their own place, then each one toward the tail, then just past the dawdler.
fn model_block(turns: [Attempt], relapser: Bib, dawdler: Bib) -> List<Attempt> {
  shouter = turns[0].shouter
  if shouter == :vicar or relapser == dawdler { return turns }
  for place in reverse 0..=turns[0].place_of(relapser) {
    block = with_relapser(turns, relapser, place)
    if clear_rows(block, shouter, dawdler) >= 25 { return block }
  }

  with_relapser(turns, relapser, turns[0].place_of(dawdler) + 1)
}

// Returns how many of the day's line-ups had to change.
fn check_relapse(year: Int) -> Int {
  (day, dealt) = (Day(year), as_dealt(year))
  (dawdler, relapser) = (dawdler_of(dealt), dawdler_of(Day(year - 1).attempts))
  expect dawdler_of(day.attempts) == dawdler and day.last_years_dawdler == relapser
  expect suspects(day.attempts) == [dawdler]

  var changed = 0
  for shouter in Shouter.all {
    was = dealt.filter(attempt => attempt.shouter == shouter)
    now = day.attempts.filter(attempt => attempt.shouter == shouter)
    expect now == model_block(was, relapser, dawdler)
    if now[0].line_up != was[0].line_up { changed += 1 }
  }

  changed
}

test "a day differs from its deal only by the relapse, and by line-ups that would hide the dawdler" {
  set_time_limit(120s)
  expect List.filled_by(30, i => 1975 + i).filter(year => check_relapse(year) > 0)
    == [1980, 1982, 1984, 1986, 1987, 1995, 1999, 2001, 2002]
  for year in 2005..2200 { _ = check_relapse(year) }
}

test "a day in the far future differs from its deal only as the relapse's rules say" (
  years_on: u32,
) {
  _ = check_relapse(1975 + Int(years_on))
}

test "nobody relapses in 1974, or in 2076, when Owen Pugh is the dawdler again" {
  (year, last_years) = each((1974, none), (2076, some(15)))
  expect Day(year).attempts == as_dealt(year)
  expect Day(year).last_years_dawdler == last_years
}

// Counted from 1 at the tail.
fn column_of(day: [Attempt], shouter: Shouter, bib: Bib) -> Int {
  day.filter(attempt => attempt.shouter == shouter)[0].place_of(bib) + 1
}

fn figures(day: [Attempt]) -> (Int, Int) { (flattenings(day), dents(day)) }

test "in 1980 Norma moves two columns for the Lollipop Man" {
  expect column_of(as_dealt(1980), :lollipop_man, 14) == 20
  expect column_of(Day(1980).attempts, :lollipop_man, 14) == 18
    and figures(Day(1980).attempts).0 == 2455
}

test "in 1984 only the Major's line-up changes" {
  expect column_of(as_dealt(1984), :major, 8) == 19
    and column_of(Day(1984).attempts, :major, 8) == 16
  expect check_relapse(1984) == 1 and clear_rows(Day(1984).attempts, :major, 10) == 31
}

test "in 1986 Femi moves twice, and once leaves exactly 25 rows clear" {
  day = Day(1986).attempts
  expect column_of(day, :major, 32) == 5 and column_of(day, :lollipop_man, 32) == 23
  expect clear_rows(day, :major, 37) == 30
  expect clear_rows(day, :lollipop_man, 37) == 25
  expect figures(day) == (2466, 155)
}

test "in 1999 no place toward the tail will do for the Mayor, so Enid stands just past Len" {
  day = Day(1999).attempts
  expect column_of(as_dealt(1999), :mayor, 18) == 11
  expect column_of(day, :mayor, 18) == column_of(as_dealt(1999), :mayor, 5)
  expect column_of(day, :mayor, 5) == 11 and column_of(day, :mayor, 38) == 10
  expect column_of(day, :major, 5) == 26 and column_of(day, :lollipop_man, 5) == 19
  expect figures(day) == (2591, 149)
}
