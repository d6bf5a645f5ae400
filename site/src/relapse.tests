import ./samples { late_at }
import ./stripes { suspects }

// One turn for each shouter, of which the Vicar's is the second. Bib 11 is the dawdler.
fn short_day(speed: Int) -> List<Attempt> {
  Shouter.all.map(shouter => Attempt { ..late_at(10), shouter, speed })
}

test "the relapser takes 1.5 seconds for all but the Vicar, wherever they stand" {
  bib: Bib = each(1, 5, 12, 40)
  var wanted = short_day(1000)
  for index in [0, 2, 3, 4] { wanted[index].delays[bib - 1] = 1500 }
  expect relapse(short_day(1000), bib, 11) == wanted
}

// The dot after the relapser's is 62 cm at 0.70 m/s. At 1 m/s they go 110, 70, and at 1.40 m/s they
// go 174, 138, 102, 66. Solid is 70.2 cm or more.
test "a relapser who would bury the dawdler's stripe stands just far enough tailward" {
  (speed, bib, place) = each((700, 10, 8), (700, 9, 8), (1000, 10, 7), (1000, 9, 7), (1400, 10, 5))
  var wanted = short_day(speed)
  for index in [0, 2, 3, 4] {
    wanted[index].line_up.swap(bib - 1, place)
    wanted[index].delays[place] = 1500
  }

  expect relapse(short_day(speed), bib, 11) == wanted and suspects(wanted) == [11]
}

test "a relapser who was always late for the Vicar is prompt in the first of those turns" {
  var dealt = short_day(1000) + short_day(1000)
  for index in [1, 6] { dealt[index].delays[30] = 1700 }
  attempts = relapse(dealt, 31, 11)
  expect attempts.map(attempt => attempt.delays[30])
    == [1500, 55, 1500, 1500, 1500, 1500, 1700, 1500, 1500, 1500]
  expect suspects(attempts) == [11]
}
