import test_tabs { BrowserTab, css, open_tab, wait }
import ./crew { name_of }
import ./film { first_frame, last_frame }
import ./orders { particulars }
import ./playing { click_row, open_paper, point_at_dot, remarks_on_latecomers, send_coupon }
import ./printout { check_last_frame, printed_row, printed_rows, printed_stripes }
import ./quotes { quote }
import ./stall { Fruit, knocks }

with test_tabs

// Looks at the same thing in both papers, so that anything kept from the first shows in the second.
fn this_year_and_next(look: fn(BrowserTab, Day)) {
  tab = open_tab("/")
  tab.set_reduced_motion(true)
  look(tab, Day(1974))
  send_coupon(tab, "21")
  tab.click("Read next year’s paper")
  look(tab, Day(1975))
}

test "next year's paper has its own quotes" {
  this_year_and_next((tab, day) => {
    attempt = day.attempts[22]
    bib = attempt.line_up[3]
    point_at_dot(tab, 22, 3)
    expect tab.texts(css("#interview h3")) == ["{name_of(bib)}, bib {bib}"]
    expect tab.texts(css("#interview blockquote")) == ["“{quote(attempt, 3)}”"]
    expect tab.has_text(css(".squash"), " by {attempt.squashes()[3] / 10_000} cm")
    expect tab.texts(css(".particulars")) == ["Attempt 23: {particulars(attempt)}"]
  })
}

test "next year's paper has its own replays" {
  set_time_limit(120s)
  this_year_and_next((tab, day) => {
    attempt = day.attempts[22]
    click_row(tab, 22)
    expect tab.value("Moment") == "{first_frame(attempt)}"
    tab.type("Moment", "{last_frame(attempt)}")
    expect tab.texts(css("dialog header p")) == [particulars(attempt)]
    check_last_frame(tab, attempt, printed_row(tab, 22))

    upset = knocks(attempt)
    for fruit in Fruit.all {
      expect (tab.count(css(".upset circle[fill='{fruit.color}']")) > 0) == upset.has(fruit)
    }

    wait(1s)
    tab.click("Stick it back")
  })
}

const discreet_remarks = [
  "All is going well.",
  "That was the van. Nobody has said stop.",
  "The word goes down the dragon.",
  "Somebody has stopped, and is keeping it quiet.",
  "The dragon has stopped.",
]

test "each year's commentary names nobody at any moment, even after a wrong guess" {
  set_time_limit(120s)
  this_year_and_next((tab, day) => {
    for index in 0..200 by 67 {
      attempt = day.attempts[index]
      click_row(tab, index)

      // A latecomer holds the message for at least 900 ms, so none is missed.
      for time in first_frame(attempt)..=last_frame(attempt) by 900 {
        tab.type("Moment", "{time}")
        expect discreet_remarks.has(tab.texts(css(".controls p"))[0])
      }

      tab.press("escape")
      send_coupon(tab, "16")
    }
  })
}

test "the commentary names latecomers once the dawdler is named, but only that year" {
  set_time_limit(120s)
  tab = open_tab("/")
  send_coupon(tab, "21")
  click_row(tab, 6)
  expect remarks_on_latecomers(tab, Day(1974).attempts[6])
    == ["Cyril Thrupp", "Una Doyle", "Len Gudgeon"].map(
      name => "{name} has stopped, and is keeping it quiet."
    )

  tab.press("escape")
  tab.click("Read next year’s paper")
  click_row(tab, 0)
  expect remarks_on_latecomers(tab, Day(1975).attempts[0])
    == ["Somebody has stopped, and is keeping it quiet."]
}

test "next year's story has its own figures" {
  this_year_and_next((tab, day) => {
    flattenings = day.attempts.sum(attempt => attempt.squashes().count(squash => squash > 500_000))
    dents = day.attempts.count(attempt => attempt.speed * attempt.shouted_at() >= 5_000_000)
    expect tab.texts(css(".story b"))
      == ["{flattenings.with_commas()} flattenings", "{dents} times"]
  })
}

test "next year's rows are sorted by their own gaps" {
  set_time_limit(120s)
  this_year_and_next((tab, day) => {
    tab.click("Gap length")
    gaps = printed_rows(tab).map(row => day.attempts[row.index].gap / 10_000)
    expect gaps == gaps.sorted()
    expect tab.texts(css(".reading"))[0] == "{gaps[0] / 100}.{(gaps[0] % 100).zero_pad(2)} m"
  })
}

test "attempt 23 differs enough between 1974 and 1975 to show a stale quote or replay" {
  (first, second) = (Day(1974).attempts[22], Day(1975).attempts[22])
  expect first.line_up[3] != second.line_up[3] and quote(first, 3) != quote(second, 3)
  expect first.gap != second.gap and first_frame(first) != first_frame(second)
  expect Set.of(knocks(first).keys()) != Set.of(knocks(second).keys())
}

test "from 1975, the story names the dawdler whom last year's coupon accepted" {
  set_time_limit(120s)
  tab = open_tab("/")
  expect not tab.texts(css(".story"))[0].lower_ascii().contains("last year")
  for name in ["Una Doyle", "Jan Kowalski", "Len Gudgeon"] {
    send_coupon(tab, name)
    expect tab.texts(css("h1")) == ["It was {name}"]
    tab.click("Read next year’s paper")
    expect tab.texts(css(".story p")).filter(words => words.contains("Last year"))
      == ["Last year’s dawdler, {name}, has promised the Vicar to do better."]
  }
}

test "in 1975 the story counts Una's flattenings, and she has a stripe for all but the Vicar" {
  set_time_limit(120s)
  tab = open_paper(1975)
  expect tab.texts(css(".story b")) == ["2,260 flattenings", "150 times"]
  tab.click("Who was shouting")
  expect tab.texts(css(".shouter"))[1] == "The Vicar"
  expect printed_stripes(tab).get("21") == [0, 2, 3, 4]
}

test "in 1975's replays, Una relapses for the Major in attempt 5, but not for the Vicar in 6" {
  set_time_limit(120s)
  tab = open_paper(1975)
  click_row(tab, 4)
  expect tab.has_text(css("dialog header p"), "the Major shouting")
  expect tab.texts(css("dialog dd"))[..3] == ["10.3 seconds", "26 carriers", "Una Doyle, 259 cm"]
  tab.press("escape")
  click_row(tab, 5)
  expect tab.has_text(css("dialog header p"), "the Vicar shouting")
  expect tab.texts(css("dialog dd"))[..2] == ["8.4 seconds", "15 carriers"]
}

test "in 2076 Owen Pugh dawdles again, so nobody relapses, but the story still names him" {
  set_time_limit(480s)
  tab = open_paper(2076)
  expect tab.texts(css(".story b")) == ["1,966 flattenings", "157 times"]
  expect tab.is_visible("Last year’s dawdler, Owen Pugh, has promised the Vicar to do better.")
  send_coupon(tab, "15")
  expect tab.texts(css("h1")) == ["It was Owen Pugh"]
}
