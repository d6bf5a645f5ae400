import test_tabs { BrowserTab, css }
import ./day { Day }
import ./film { last_frame }
import ./halftone { dot_radius }
import ./motions { Motion }
import ./playing { click_row, open_committee, point_at_dot, remarks_on_latecomers }
import ./printout { check_last_frame, printed_row, printed_rows }
import ./quotes { quote }
import ./samples { reruns_of_1974 }

with test_tabs

fn check_dots(tab: BrowserTab, attempts: [Attempt]) {
  for row in printed_rows(tab) {
    for place, squash in attempts[row.index].squashes() {
      expect row.radii[place].is_near(dot_radius(squash), 0.006)
    }
  }
}

test "moving the dawdler to the front moves her bib and her red dots there" {
  set_time_limit(120s)
  tab = open_committee([])
  tab.click("Who was shouting")
  before = tab.texts(css(".bib"))[..40].join(" ")
  expect before.contains(" 20 32 21 6 40 ") and before.ends_with(" 12 25")

  tab.click("Dawdler to the front")
  blocks = tab.texts(css(".bib")).chunks(40).map(bibs => bibs.join(" "))
  expect blocks[0] == "{before.replace(" 21 ", " ")} 21"
  expect blocks.count(block => block.ends_with(" 21")) == 5
  expect tab.count(css(".accused circle[cx='711']")) == 200
  expect tab.texts(css("figcaption")) == ["Artist’s impression. Dawdler to the front."]
  expect tab.texts(css(".minutes b")) == ["£8 left", "1,488 flattenings", "144 dents"]
}

test "with the dawdler at the front, attempt 7's quote and replay have her last" {
  tab = open_committee(["Dawdler to the front"])
  point_at_dot(tab, 6, 39)
  expect tab.texts(css("#interview h3, .squash")) == ["Una Doyle, bib 21", "Flattened by 119 cm"]
  expect tab.has_text(css(".particulars"), "Attempt 7, rerun: ")
  click_row(tab, 6)
  expect tab.texts(css("dialog h2")) == ["Attempt 7, rerun"] and tab.is_visible("4 carriers")
  expect remarks_on_latecomers(tab, reruns_of_1974([:front])[6])
    == ["Cyril Thrupp", "Len Gudgeon", "Una Doyle"].map(
      name => "{name} has stopped, and is keeping it quiet."
    )
}

test "a rerun's dots, quotes and replay are all of the same attempt" {
  set_time_limit(120s)
  motions: List<Motion> = each([:front, :tea, :speed_limit], [:elocution, :pub_trip], [:vans])
  reruns = reruns_of_1974(motions)
  tab = open_committee(motions.map(motion => motion.label))
  tab.set_reduced_motion(true)
  check_dots(tab, reruns)

  (attempt, printed) = (reruns[26], printed_row(tab, 26))
  for place in 0..40 {
    point_at_dot(tab, 26, place)
    expect tab.texts(css("#interview blockquote")) == ["“{quote(attempt, place)}”"]
  }

  click_row(tab, 26)
  tab.type("Moment", "{last_frame(attempt)}")
  check_last_frame(tab, attempt, printed)
}

test "the news is of the real day, and the dawdler stays named when she's cured" {
  tab = open_committee(["Band to the pub", "Elocution lessons"])
  expect tab.texts(css("figcaption"))
    == ["Artist’s impression. Elocution lessons. Band to the pub."]
  expect tab.texts(css("h1, .story b")) == ["It was Una Doyle", "2,082 flattenings", "144 times"]
  expect tab.is_visible("Una Doyle, bib 21, starts a streak in all 200 rows. You win the melon.")
  expect tab.count(css(".accused circle")) == 200
}

test "a rerun is sorted by its own speeds and gaps, in the order that was chosen" {
  set_time_limit(120s)
  reruns = reruns_of_1974([:speed_limit, :vans])
  tab = open_committee(["Move the vans"])
  tab.click("Speed")
  tab.click("Speed limit")
  limited = printed_rows(tab)[54..].map(row => reruns[row.index])
  expect limited == reruns.filter(attempt => attempt.speed == 900)
  expect limited[0].number == 15 and limited[145].number == 200
  expect tab.texts(css(".reading"))[3..] == List.filled(6, "0.90 m/s")

  tab.click("Gap length")
  by_gap = printed_rows(tab).map(row => reruns[row.index])
  expect by_gap[0].number == 34 and tab.texts(css(".reading"))[0] == "32.87 m"
  expect by_gap[102..] == reruns.filter(attempt => attempt.gap == 36_000_000)
  expect tab.texts(css(".reading"))[5..] == List.filled(4, "36.00 m")
}

test "next year's chart is of its real day" {
  tab = open_committee(["Speed limit", "Move the vans"])
  tab.click("Read next year’s paper")
  expect tab.has_text(css("figcaption"), "Our picture.")
  check_dots(tab, Day(1975).attempts)
}
