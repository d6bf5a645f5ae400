import ./halftone { dot_radius }
import ./samples { cramped, late_at, tidy }

fn for_every_shouter(attempt: Attempt) -> List<Attempt> {
  Shouter.all.map(shouter => Attempt { ..attempt, shouter })
}

test "a dot is solid just when it's printed with a radius of 4.5" {
  expect dot_radius(solid_squash - 1).round_to(2) < 4.5 <= dot_radius(solid_squash).round_to(2)
}

test "a stripe points at the carrier on its left edge" {
  expect suspects(for_every_shouter(late_at(10))) == [11]
}

test "one thin dot in one block breaks the stripe" {
  expect suspects(for_every_shouter(late_at(10)) + [tidy()]).is_empty()
}

test "a stripe that's buried in the van's pile-up points at nobody" {
  expect suspects(for_every_shouter(Attempt { ..late_at(2), gap: cramped().gap })).is_empty()
}

test "a second stripe makes a second suspect" {
  var attempt = late_at(10)
  attempt.delays[30] = 900
  expect suspects(for_every_shouter(attempt)) == [11, 31]
}

// Bib 11 is late in every turn. In some of one shouter's, bib 10 is only just flattened.
fn day_with_smudges(shouter: Shouter, count: Int) -> List<Attempt> {
  var attempts = List.filled(40, late_at(10)).flat_map(for_every_shouter)
  for turn in 0..count { attempts[turn * 5 + Int(shouter)].delays[8] = 901 }
  attempts
}

test "an edge is clear with 25 unflattened dots on its left, but not with 24 in any block" {
  shouter = each(Shouter.all)
  expect day_with_smudges(shouter, 1)[Int(shouter)].squashes()[9] == 501_000
  expect has_clear_edge_in_every_block(day_with_smudges(shouter, 15), 11)
  expect not has_clear_edge_in_every_block(day_with_smudges(shouter, 16), 11)
}
