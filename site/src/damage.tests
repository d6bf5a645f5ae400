import ./day { Day }
import ./samples { cramped, late_at, tidy }

test "the damage report gives the time, the flattened, the worst off, the fruit and the van" {
  expect damage_report(late_at(10)) == DamageReport {
    stop_took: "5.4 seconds",
    flattened: "3 carriers",
    worst_off: "Keith Dimmock, 150 cm",
    fruit_upset: "2 crates",
    van: :tickled,
  }

  expect damage_report(cramped()).van == :dented
}

test "a tail that crumples against the van without denting it has tickled it" {
  attempts = Day(1974).attempts
  expect attempts[97].at(100_000)[0].position / centimetre == 164
  words = attempts.map(attempt => damage_report(attempt).van.word)
  expect words[97] == "Tickled" and words[26] == "Dented"
  expect ["Dented", "Tickled", "Spared"].map(word => words.count(said => said == word))
    == [144, 56, 0]
}

test "the van is spared with just 2 m of room, and not with a centimetre less" {
  expect damage_report(Attempt { ..tidy(), gap: 3510 * centimetre }).van == :spared
  expect damage_report(Attempt { ..tidy(), gap: 3509 * centimetre }).van == :tickled
}
