import ./samples { cramped, late_at, tidy }

// In attempt 7 Len is late and Gita is flattened. Cyril is flattened in 7, 8 and 18.
test "an alibi passes over the rows in which the accused is late or flattened" {
  attempts = Day(1974).attempts
  (bib, number) = each((16, 7), (38, 8), (7, 8), (3, 23))
  expect attempts[alibi(attempts, bib)].number == number
}

fn with_latecomers(places: [Int]) -> Attempt {
  var attempt = tidy()
  for place in places { attempt.delays[place] = 1500 }
  attempt
}

// The tail starts no streak, so only the last row has three. Bib 12 is piled on in it.
test "with no row of three streaks that leaves them standing, the alibi is the first" {
  attempts = [late_at(10), with_latecomers([0, 10, 20]), with_latecomers([10, 20, 30])]
  expect alibi(attempts, 8) == 2 and alibi(attempts[..2], 8) == 0 and alibi(attempts, 12) == 0
}

test "an alibi that falls back passes over the accused's own lateness, even at the tail" {
  expect alibi([late_at(11), late_at(10), tidy()], 12) == 1
  expect alibi([late_at(0), cramped(), tidy()], 1) == 1
}

// In 2027 the Vicar puts Winnie just after the dawdler, so she's flattened even when she behaves.
test "last year's dawdler has an alibi even when every attempt flattens them" {
  attempts = Day(2027).attempts
  expect attempts.all(attempt => is_flattened(attempt.squashes()[attempt.place_of(23)]))
  expect alibi(attempts, 23) == 7 and attempts[7].shouter == :vicar
  expect attempts[7].delays[attempts[7].place_of(23)] < 900
}
