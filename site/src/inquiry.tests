import ./samples { cramped, late_at, tidy }

fn streak_starts(attempt: Attempt) -> List<Int> {
  row = row_of(attempt)
  List.filled_by(40, place => place).filter(place => row.starts_streak(place))
}

test "a streak is blamed on its first dot, and not on those who piled in after" {
  expect streak_starts(late_at(10)) == [10]
  expect streak_starts(late_at(39)) == [39]
}

test "nobody is blamed for the van, or for the band at top speed" {
  expect streak_starts(cramped()).is_empty()
  expect streak_starts(Attempt { ..tidy(), speed: 1400, delays: [350; 40] }).is_empty()
}

test "a late carrier shows even inside the van's pile-up" {
  expect streak_starts(Attempt { ..late_at(2), gap: cramped().gap }) == [2]
}

test "a carrier is only counted in the rows where they start a streak" {
  rows = [late_at(10), late_at(20), late_at(10)].map(row_of)
  expect streaks_of(rows, 11) == 2 and streaks_of(rows, 21) == 1 and streaks_of(rows, 12) == 0
}
