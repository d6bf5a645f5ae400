import ./halftone { dot_radius }
import ./samples { cramped, late_at, tidy }

fn for_every_shouter(attempt: Attempt) -> List<Attempt> {
  Shouter.all.map(shouter => Attempt { ..attempt, shouter })
}

test "a dot is solid just when it's printed with a radius of 4.5" {
  expect dot_radius(solid_squash - 1).round_to(2) < 4.5 <= dot_radius(solid_squash).round_to(2)
}

test "a stripe points at the carrier on its left edge" {
  expect suspects(for_every_shouter(late_at(10))) == [11]
}

test "one thin dot in one block breaks the stripe" {
  expect suspects(for_every_shouter(late_at(10)) + [tidy()]).is_empty()
}

test "a stripe that's buried in the van's pile-up points at nobody" {
  expect suspects(for_every_shouter(Attempt { ..late_at(2), gap: cramped().gap })).is_empty()
}

test "a second stripe makes a second suspect" {
  var attempt = late_at(10)
  attempt.delays[30] = 900
  expect suspects(for_every_shouter(attempt)) == [11, 31]
}
