import ./attempt { centimetre }
import ./samples { cramped, late_at }

test "the commentary follows the shout" {
  times = [3999, 4000, 5000, 6499, 6500, 9400]
  expect times.map(time => commentary(late_at(10), time, is_secret: false)) == [
    "All is going well.",
    "The word goes down the dragon.",
    "Keith Dimmock has stopped, and is keeping it quiet.",
    "Keith Dimmock has stopped, and is keeping it quiet.",
    "The word goes down the dragon.",
    "The dragon has stopped.",
  ]
  expect commentary(cramped(), 5000, is_secret: false) == "That was the van. Nobody has said stop."
}

test "the band is drawn only where somebody is deafened" {
  var attempt = late_at(30)
  expect band_position(attempt) is none
  attempt.delays[10] = 300
  expect band_position(attempt) == 890 * centimetre
}
