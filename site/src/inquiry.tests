import ./samples { cramped, late_at, tidy }

fn streak_starts(attempt: Attempt) -> List<Int> {
  row = row_of(attempt)
  List.filled_by(40, place => place).filter(place => row.starts_streak(place))
}

test "a streak is blamed on its first dot, and not on those who piled in after" {
  expect streak_starts(late_at(10)) == [10]
  expect streak_starts(late_at(39)) == [39]
}

test "nobody is blamed for the van, or for the band at top speed" {
  expect streak_starts(cramped()).is_empty()
  expect streak_starts(Attempt { ..tidy(), speed: 1400, delays: [350; 40] }).is_empty()
}

test "a late carrier shows even inside the van's pile-up" {
  expect streak_starts(Attempt { ..late_at(2), gap: cramped().gap }) == [2]
}

test "an alibi is a row in which the carrier starts no streak" {
  rows = [late_at(10), Attempt { ..late_at(20), number: 2 }].map(row_of)
  expect alibis(rows, 11) == [2] and alibis(rows, 21) == [1] and alibis(rows, 12) == [1, 2]
  expect alibis(rows[..1], 11).is_empty()
}
