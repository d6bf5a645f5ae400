import ./samples { affordable_choices, choice_of }

fn prices(year: Int) -> List<Int> { Motion.all.map(motion => motion.price(year)) }

test "the prices move up a line each year, and come round again after six" {
  expect prices(1974) == [2, 6, 5, 4, 3, 3]
  expect prices(1975) == [6, 5, 4, 3, 3, 2]
  expect prices(1980) == prices(1974)
}

test "a choice has the motions that were toggled an odd number of times, and costs their prices" (
  toggles: List<Motion>,
  year: u16,
) {
  left = Motion.all.filter(motion => toggles.count(other => other == motion) % 2 == 1)
  expect choice_of(toggles) == choice_of(left) and choice_of(toggles).motions() == left
  expect choice_of(toggles).cost(year) == left.sum(motion => motion.price(year))
}

test "the fund stretches to 27 choices" { expect affordable_choices(each(1974..1980)).size == 27 }
