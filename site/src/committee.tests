import ./damage { dents }
import ./day { Day }
import ./samples { affordable_choices, late_at, tidy }

fn carrying(take committee: Committee, motions: [Motion]) -> Committee {
  for motion in motions { committee.toggle(motion) }
  committee
}

// The money left, the flattenings, the dents and the rosette.
fn minutes(start: Committee, motions: [Motion]) -> (Int, Int, Int, Bool) {
  committee = carrying(start, motions)
  attempts = committee.attempts()
  (committee.money_left(), flattenings(attempts), dents(attempts), committee.has_rosette())
}

test "the minutes give each choice's money left, flattenings, dents and rosette" {
  start = Committee(1974, Day(1974).attempts, 21)
  expect minutes(start, []) == (10, 2082, 144, false)
  expect minutes(start, [:front]) == (8, 1488, 144, false)
  expect minutes(start, [:elocution]) == (4, 1283, 144, false)
  expect minutes(start, [:elocution, :pub_trip]) == (0, 995, 144, false)
  expect minutes(start, [:speed_limit, :vans]) == (4, 1117, 47, false)
  expect minutes(start, [:front, :tea, :speed_limit]) is (0, 583, _, false)
  expect minutes(start, [:front, :tea, :vans]) == (0, 268, 49, true)
  expect minutes(Committee(1975, Day(1975).attempts, 10), [:elocution, :tea]) == (1, 420, 150, true)
}

test "only one of 1974's 27 affordable choices wins the rosette" {
  start = Committee(1974, Day(1974).attempts, 21)
  choices = affordable_choices(1974).map(choice => choice.motions())
  [winner] = choices.filter(motions => carrying(start, motions).has_rosette()) else panic("not one")
  expect winner == [:front, :tea, :vans]
}

test "every choice that ties for fewest flattenings wins the rosette, whatever it costs" {
  (one_late, none_late) = (Committee(1974, [late_at(10)], 11), Committee(1974, [tidy()], 11))
  for choice in affordable_choices(1974) {
    expect carrying(one_late, choice.motions()).has_rosette() == choice.has(:elocution)
    expect carrying(none_late, choice.motions()).has_rosette()
  }
}

test "after any run of ticks, the money left and the motions match a plain model of a purse" (
  years_on: u8,
  toggles: List<Motion>,
) {
  var prices: List<Int> = [2, 6, 5, 4, 3, 3]
  for _ in 0..years_on { prices.push(prices.remove(0)) }

  var committee = Committee(1974 + Int(years_on), [late_at(10)], 11)
  var purse = 10, ticked = Set<Motion>()
  for motion in toggles {
    price = prices[Int(motion)]
    if ticked.has(motion) {
      _ = ticked.swap_remove(motion)
      purse += price
    } else if price <= purse {
      _ = ticked.add(motion)
      purse -= price
    } else {
      expect committee.shortfall(motion) == price - purse
    }

    committee.toggle(motion)
    expect committee.money_left() == purse and Set.of(committee.carried.motions()) == ticked
  }
}
