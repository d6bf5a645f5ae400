import test_tabs { BrowserTab, css, open_tab }
import ./attempt { Attempt }
import ./day { Day }
import ./printout { numbers_at, printed_rows }

with test_tabs

test "every dot is as fat as its carrier was squashed" {
  attempts = Day(1974).attempts
  for rank, row in printed_rows(open_tab("/")) {
    expect row.index == rank and row.radii.size == 40
    for place, squash in attempts[rank].squashes() {
      metres = F64(squash) / 1e6
      expect row.radii[place].is_near(7.0 * (metres / (metres + 1.0)).sqrt(), 0.006)
    }
  }
}

fn sorted_attempts(tab: BrowserTab, label: Str) -> List<Attempt> {
  tab.click(label)
  attempts = Day(1974).attempts
  printed_rows(tab).map(row => attempts[row.index])
}

test "the rows sort by gap, and the axis gives the gaps" {
  tab = open_tab("/")
  gaps = sorted_attempts(tab, "Gap length").map(attempt => attempt.gap / 10_000)
  expect gaps == gaps.sorted()
  marked = [0, 24, 49, 74, 99, 124, 149, 174, 199].map(rank => gaps[rank])
  expect tab.texts(css(".reading")) == marked.map(cm => "{cm / 100}.{(cm % 100).zero_pad(2)} m")
}

test "the rows sort by speed, and go back as they happened" {
  tab = open_tab("/")
  speeds = sorted_attempts(tab, "Speed").map(attempt => attempt.speed)
  expect speeds == speeds.sorted()
  expect tab.texts(css(".reading"))[0] == "0.{speeds[0] / 10} m/s"
  expect sorted_attempts(tab, "Running order") == Day(1974).attempts
  expect tab.texts(css(".reading"))[..3] == ["No. 1", "No. 25", "No. 50"]
}

test "each shouter's rows come under their name and their line-up" {
  tab = open_tab("/")
  attempts = sorted_attempts(tab, "Who was shouting")
  names = tab.texts(css(".shouter"))
  bibs = tab.texts(css(".bib"))
  for rank, attempt in attempts {
    block = rank / 40
    expect names[block] == attempt.shouter.title
    expect bibs[block * 40..block * 40 + 40] == attempt.line_up.map(bib => "{bib}")
  }

  // A row's dots are at 9, 27 and so on from its start, which is 4.5 to one side of 54.
  expect printed_rows(tab).all(row => (row.x - 54.0).abs() == 4.5)
  expect tab.count(css(".line-up[transform^='translate(54 ']")) == 5
  for place in 0..40 {
    expect tab.texts(css(".bib[x='{place * 18 + 9}']"))
      == bibs.chunks(40).map(block => block[place])
  }
}

test "each line of bibs is printed in the space above its own forty rows" {
  tab = open_tab("/")
  tab.click("Who was shouting")
  rows = printed_rows(tab)
  for block in 0..5 {
    heading = ".line-up:nth-child({block + 1})"
    y = numbers_at(tab, heading, "transform")[1]
      + numbers_at(tab, "{heading} .bib:last-child", "y")[0]
    above = if block == 0 { 0.0 } else { rows[block * 40 - 1].y }
    expect above + 10.0 < y < rows[block * 40].y - 10.0
  }
}
