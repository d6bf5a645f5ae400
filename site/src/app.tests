import test_tabs { css, open_tab, wait }
import ./day { Day }
import ./playing { click_row, open_paper, point_at_dot, send_coupon }
import ./printout { printed_stripes }

with test_tabs

test "the front page has a headline and a row for each attempt" {
  tab = open_tab("/")
  expect tab.texts(css("h1")) == ["Back a bit, dragon"]
  expect tab.count(css(".dots path")) == 200
}

test "the README's example runs as shown" {
  set_time_limit(120s)
  tab = open_paper(1974)
  expect tab.texts(css(".reading"))[1] == "No. 25"
  point_at_dot(tab, 24, 0)
  expect tab.texts(css("#interview :is(h3, .squash, blockquote)"))
    == ["Agnes Twill, bib 27", "Laminated by 285 cm", "“I found the van. You’re welcome.”"]

  tab.pointer_down()
  tab.pointer_up()
  wait(3s)
  expect tab.texts(css("dialog h2")) == ["Attempt 25"] and not tab.has_text(css("dialog"), "Una")
  tab.click("Stick it back")

  send_coupon(tab, "16")
  expect tab.has_text(
    css(".verdict"),
    "Pam Entwistle, now marked in red, starts a streak in 29 of the 200 rows.",
  )
  expect tab.is_visible("Watch Pam’s alibi")

  tab.click("Who was shouting")
  expect printed_stripes(tab).get("21") == [0, 1, 2, 3, 4]
  send_coupon(tab, "21")
  expect tab.texts(css("h1")) == ["It was Una Doyle"]
  expect tab.is_visible("Carnival committee") and tab.is_visible("Read next year’s paper")
}

test "the story's figures are the day's" {
  var flattenings = 0, dents = 0
  for attempt in Day(1974).attempts {
    flattenings += attempt.squashes().count(squash => squash > 500_000)
    if attempt.speed * attempt.shouted_at() >= 5_000_000 { dents += 1 }

    // "The dragon went in every time", and its nose is 1.9 m ahead of the front carrier.
    expect attempt.at(100_000)[39].position + 1_900_000 < attempt.gap
  }

  tab = open_tab("/")
  expect tab.has_text(css(".story"), "The egg van was dented 144 times,")
  expect tab.texts(css(".story b")) == ["{flattenings.with_commas()} flattenings", "{dents} times"]
}

test "the page and the replay fit a phone" {
  tab = open_tab("/")
  tab.resize(360, 740)
  expect not tab.overflows_horizontally(css("html"))
  tab.set_frame_rate(4)
  click_row(tab, 100)
  wait(3s)
  expect not tab.overflows_horizontally(css("dialog"))
}

test "clicking about at random breaks nothing" {
  set_time_limit(120s)
  tab = open_paper(1974)
  tab.run_random_steps(40)
}
