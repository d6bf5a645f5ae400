import test_tabs { css, open_tab, wait }
import ./day { Day }
import ./playing { click_row, open_paper }

with test_tabs

test "the front page has a headline and a row for each attempt" {
  tab = open_tab("/")
  expect tab.texts(css("h1")) == ["Back a bit, dragon"]
  expect tab.count(css(".dots path")) == 200
}

test "the story's figures are the day's" {
  var flattenings = 0, dents = 0
  for attempt in Day(1974).attempts {
    flattenings += attempt.squashes().count(squash => squash > 500_000)
    if attempt.speed * attempt.shouted_at() >= 5_000_000 { dents += 1 }

    // "The dragon went in every time", and its nose is 1.9 m ahead of the front carrier.
    expect attempt.at(100_000)[39].position + 1_900_000 < attempt.gap
  }

  tab = open_tab("/")
  expect tab.has_text(css(".story"), "The egg van was dented 144 times,")
  expect tab.texts(css(".story b")) == ["{flattenings.with_commas()} flattenings", "{dents} times"]
}

test "the page and the replay fit a phone" {
  tab = open_tab("/")
  tab.resize(360, 740)
  expect not tab.overflows_horizontally(css("html"))
  tab.set_frame_rate(4)
  click_row(tab, 100)
  wait(3s)
  expect not tab.overflows_horizontally(css("dialog"))
}

test "clicking about at random breaks nothing" {
  set_time_limit(120s)
  tab = open_paper(1974)
  tab.run_random_steps(40)
}
