import ./halftone { dot_radius }
import ./models { dawdler_of, has_faint_edge, stripe_starts }
import ./samples { cramped, late_at, tidy }

fn for_every_shouter(attempt: Attempt) -> List<Attempt> {
  Shouter.all.map(shouter => Attempt { ..attempt, shouter })
}

test "a dot is solid just when it's printed with a radius of 4.5" {
  expect dot_radius(solid_squash - 1).round_to(2) < 4.5 <= dot_radius(solid_squash).round_to(2)
}

test "a stripe points at the carrier on its left edge" {
  expect suspects(for_every_shouter(late_at(10))) == [11]
}

test "one thin dot in one block breaks the stripe" {
  expect suspects(for_every_shouter(late_at(10)) + [tidy()]).is_empty()
}

test "a stripe that's buried in the van's pile-up points at nobody" {
  expect suspects(for_every_shouter(Attempt { ..late_at(2), gap: cramped().gap })).is_empty()
}

test "a second stripe makes a second suspect" {
  var attempt = late_at(10)
  attempt.delays[30] = 900
  expect suspects(for_every_shouter(attempt)) == [11, 31]
}

// Bib 11 is late in every turn. In some of one shouter's, bib 10 is only just flattened.
fn day_with_smudges(shouter: Shouter, count: Int) -> List<Attempt> {
  var attempts = List.filled(40, late_at(10)).flat_map(for_every_shouter)
  for turn in 0..count { attempts[turn * 5 + Int(shouter)].delays[8] = 901 }
  attempts
}

test "an edge is clear with 25 unflattened dots on its left, but not with 24 in any block" {
  shouter = each(Shouter.all)
  expect day_with_smudges(shouter, 1)[Int(shouter)].squashes()[9] == 501_000
  expect has_clear_edge_in_every_block(day_with_smudges(shouter, 15), 11)
  expect not has_clear_edge_in_every_block(day_with_smudges(shouter, 16), 11)
}

test "the dawdler's stripe has a clear edge in every block, for a thousand years" {
  set_time_limit(120s)
  expect List.filled_by(1000, i => 1974 + i).count(year => has_faint_edge(Day(year).attempts)) == 0
}

test "the dawdler's stripe has a clear edge in every block of any year" (year: Int) {
  expect not has_faint_edge(Day(year).attempts)
}

fn stripes_in(block: [Attempt]) -> List<Int> {
  stripe_starts(
    block.map(attempt => attempt.squashes().map(squash => dot_radius(squash).round_to(2)))
  )
}

fn check_one_answer(attempts: [Attempt]) {
  starters = Shouter.all.map(shouter => {
    block = attempts.filter(attempt => attempt.shouter == shouter)
    stripes_in(block).map(place => block[0].line_up[place])
  })

  in_all = starters[0].filter(bib => starters.all(bibs => bibs.has(bib)))
  expect in_all == [dawdler_of(attempts)]
}

// The stripes of the running order, once it's cut into five runs of forty rows.
fn stray_stripes(attempts: [Attempt]) -> List<List<Int>> { attempts.chunks(40).map(stripes_in) }

test "up to 2359, only the dawdler starts five stripes, and the running order has none" {
  set_time_limit(120s)
  for year in 1974..=2359 {
    attempts = Day(year).attempts
    check_one_answer(attempts)
    expect (year, stray_stripes(attempts).sum(run => run.size)) == (year, 0)
  }
}

test "in any year, only the dawdler starts five stripes, and none runs down the running order" (
  year: Int,
) {
  attempts = Day(year).attempts
  check_one_answer(attempts)
  strays = stray_stripes(attempts)
  expect not strays[0].any(place => strays.all(run => run.has(place)))
}

test "pile-ups can line up by chance in the running order, and the puzzle is still fair" {
  attempts = Day(each(2360, 42_116)).attempts
  check_one_answer(attempts)
  expect stray_stripes(attempts).sum(run => run.size) == 1
}

// Left in place, last year's dawdler would turn the whole column on the dawdler's left solid.
test "the dawdler's stripe keeps its clear edge in years when a relapse would bury it" {
  attempts = Day(each(2131, 4413)).attempts
  expect not has_faint_edge(attempts)
  check_one_answer(attempts)
  expect stray_stripes(attempts).all(run => run.is_empty())
}
