import ./day { Day }
import ./samples { cramped, late_at, tidy }

test "the commentary follows the shout" {
  times = [3999, 4000, 5000, 6499, 6500, 9400]
  expect times.map(time => commentary(late_at(10), time, is_secret: false)) == [
    "All is going well.",
    "The word goes down the dragon.",
    "Keith Dimmock has stopped, and is keeping it quiet.",
    "Keith Dimmock has stopped, and is keeping it quiet.",
    "The word goes down the dragon.",
    "The dragon has stopped.",
  ]
  expect commentary(cramped(), 5000, is_secret: false) == "That was the van. Nobody has said stop."
}

test "the report adds up the damage" {
  expect damage_report(late_at(10)).map(line => line.1)
    == ["5.4 seconds", "3 carriers", "Keith Dimmock, 150 cm", "2 crates", "Tickled"]
  expect damage_report(cramped())[4].1 == "Dented"
}

fn van_report(attempt: Attempt) -> Text { damage_report(attempt)[4].1 }

test "a tail that crumples against the van without denting it has tickled it" {
  attempts = Day(1974).attempts
  expect attempts[97].at(100_000)[0].position / centimetre == 164
  reports = attempts.map(van_report)
  expect reports[97] == "Tickled" and reports[26] == "Dented"
  expect ["Dented", "Tickled", "Spared"].map(word => reports.count(report => report == word))
    == [144, 56, 0]
}

test "the van is spared with just 2 m of room, and not with a centimetre less" {
  expect van_report(Attempt { ..tidy(), gap: 3510 * centimetre }) == "Spared"
  expect van_report(Attempt { ..tidy(), gap: 3509 * centimetre }) == "Tickled"
}

test "the band is drawn only where somebody is deafened" {
  var attempt = late_at(30)
  expect band_position(attempt) is none
  attempt.delays[10] = 300
  expect band_position(attempt) == 890 * centimetre
}
