import ./samples { late_at }
import ./stripes { is_fair_puzzle }

// The shouters take forty turns each, in rotation, and the Vicar goes second.
fn plain_day(speed: Int, dawdler: Bib = 11) -> List<Attempt> {
  List.filled_by(200, index => Attempt {
    ..late_at(dawdler - 1),
    shouter: Shouter.all[index % 5],
    speed,
  })
}

// The day with this carrier late in that place, for all but the Vicar.
fn with_relapser(take attempts: List<Attempt>, bib: Bib, place: Place) -> List<Attempt> {
  for edit attempt in attempts {
    if attempt.shouter == :vicar { continue }
    attempt.line_up.swap(bib - 1, place)
    attempt.delays[place] = 1500
  }

  attempts
}

test "the relapser takes 1.5 seconds for all but the Vicar, wherever they stand" {
  bib: Bib = each(1, 5, 7, 12, 40)
  expect relapse(plain_day(1000), bib, 11) == with_relapser(plain_day(1000), bib, bib - 1)
}

// The dots after the relapser's are 62 and 19 cm at 0.70 m/s. At 1 m/s they go 110, 70, 30, and at
// 1.40 m/s they go 174, 138, 102, 66, 30. Over 50 cm is flattened.
test "a relapser who would bury the dawdler's stripe stands just far enough tailward" {
  (speed, bib, place) = each((700, 10, 7), (700, 9, 7), (1000, 10, 6), (1000, 8, 6), (1400, 10, 4))
  wanted = with_relapser(plain_day(speed), bib, place)
  expect relapse(plain_day(speed), bib, 11) == wanted and is_fair_puzzle(wanted, 11)
}

test "they stand at the very tail if that will do, and otherwise just headward of the dawdler" {
  (dawdler, place) = each((7, 0), (6, 6))
  wanted = with_relapser(plain_day(1400, dawdler: dawdler), 3, place)
  expect relapse(plain_day(1400, dawdler: dawdler), 3, dawdler) == wanted
  expect is_fair_puzzle(wanted, dawdler)
}

test "a relapser who was always late for the Vicar is prompt in the first of those turns" {
  var dealt = plain_day(1000)
  for index in 1..200 by 5 { dealt[index].delays[30] = 1700 }
  var wanted = with_relapser(dealt, 31, 30)
  wanted[1].delays[30] = 55
  expect relapse(dealt, 31, 11) == wanted and is_fair_puzzle(wanted, 11)
}
