import test_tabs { BrowserTab, css, open_tab, wait }
import ./buckle { pose }
import ./crew { name_of }
import ./film { damage_report, first_frame, last_frame }
import ./orders { particulars }
import ./quotes { quote }
import ./reading { click_row, numbers_at, point_at_dot, printed_row, printed_rows, send_coupon }
import ./stall { Fruit, knocks }

with test_tabs

// Looks at the same thing in both papers, so that anything kept from the first shows in the second.
fn this_year_and_next(look: fn(BrowserTab, Day)) {
  tab = open_tab("/")
  tab.set_reduced_motion(true)
  look(tab, Day(1974))
  send_coupon(tab, "21")
  tab.click("Read next year’s paper")
  look(tab, Day(1975))
}

test "next year's paper has its own quotes" {
  this_year_and_next((tab, day) => {
    attempt = day.attempts[22]
    bib = attempt.line_up[3]
    point_at_dot(tab, 22, 3)
    expect tab.texts(css("#interview h3")) == ["{name_of(bib)}, bib {bib}"]
    expect tab.texts(css("#interview blockquote")) == ["“{quote(attempt, 3)}”"]
    expect tab.has_text(css(".squash"), " by {attempt.squashes()[3] / 10_000} cm")
    expect tab.texts(css(".particulars")) == ["Attempt 23: {particulars(attempt)}"]
  })
}

test "next year's paper has its own replays" {
  set_time_limit(120s)
  this_year_and_next((tab, day) => {
    attempt = day.attempts[22]
    click_row(tab, 22)
    expect tab.value("Moment") == "{first_frame(attempt)}"
    tab.type("Moment", "{last_frame(attempt)}")
    expect tab.texts(css("dialog header p")) == [particulars(attempt)]
    expect tab.texts(css("dialog dd")) == damage_report(attempt).map(line => line.1)
    expect numbers_at(tab, "#front-van", "transform")[0] == F64(attempt.gap / 10_000)

    printed = printed_row(tab, 22)
    for place, spot in pose(attempt, 100_000) {
      carrier = ".carriers > :nth-child({place + 1})"
      expect numbers_at(tab, carrier, "transform")[..2] == [F64(spot.x), F64(spot.y)]
      expect (numbers_at(tab, "{carrier} .dot", "r")[0] / 4.2).is_near(printed.radii[place], 0.01)
    }

    upset = knocks(attempt)
    for fruit in Fruit.all {
      expect (tab.count(css(".upset circle[fill='{fruit.color}']")) > 0) == upset.has(fruit)
    }

    wait(1s)
    tab.click("Stick it back")
  })
}

test "next year's story has its own figures" {
  this_year_and_next((tab, day) => {
    flattenings = day.attempts.sum(attempt => attempt.squashes().count(squash => squash > 500_000))
    dents = day.attempts.count(attempt => attempt.speed * attempt.shouted_at() >= 5_000_000)
    expect tab.texts(css(".story b"))
      == ["{flattenings.with_commas()} flattenings", "{dents} times"]
  })
}

test "next year's rows are sorted by their own gaps" {
  set_time_limit(120s)
  this_year_and_next((tab, day) => {
    tab.click("Gap length")
    gaps = printed_rows(tab).map(row => day.attempts[row.index].gap / 10_000)
    expect gaps == gaps.sorted()
    expect tab.texts(css(".reading"))[0] == "{gaps[0] / 100}.{(gaps[0] % 100).zero_pad(2)} m"
  })
}

test "the two years differ in the row that those tests look at" {
  (first, second) = (Day(1974).attempts[22], Day(1975).attempts[22])
  expect first.line_up[3] != second.line_up[3] and quote(first, 3) != quote(second, 3)
  expect first.gap != second.gap and first_frame(first) != first_frame(second)
  expect Set.of(knocks(first).keys()) != Set.of(knocks(second).keys())
}
