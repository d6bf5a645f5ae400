import random
import test_tabs { BoundingBox, BrowserTab, css, open_tab }
import ./day { Day }
import ./playing {
  Way, open_paper, open_quote, open_touch_screen, point_at_dot, scroll_dot_to, tap_dot, tap_over,
}
import ./printout { dot_in_window, is_inside }

with test_tabs

test "a carrier is called flattened just when they're counted as flattened" {
  expect condition(500_000) == "Squeezed" and condition(500_001) == "Flattened"
}

test "a carrier is squeezed from 20 cm, and laminated past 150" {
  tab = open_tab("/")
  for (number, column, name, squash) in [
    (10, 20, "Gita Rao, bib 7", "Nudged by 19 cm"),
    (76, 38, "Cyril Thrupp, bib 3", "Squeezed by 20 cm"),
    (64, 25, "Enid Okafor, bib 5", "Flattened by 149 cm"),
    (162, 31, "Mavis Orme, bib 39", "Laminated by 150 cm"),
  ] {
    point_at_dot(tab, number - 1, column - 1)
    expect tab.texts(css("#interview h3, .squash")) == [name, squash]
  }
}

test "pointing at a dot quotes its carrier, however the rows are sorted" {
  set_time_limit(120s)
  tab = open_tab("/")
  tab.click(each("Running order", "Gap length", "Speed", "Who was shouting"))
  for (index, place) in [(0, 0), (30, 1), (77, 21), (199, 39)] {
    attempt = Day(1974).attempts[index]
    bib = attempt.line_up[place]
    point_at_dot(tab, index, place)
    expect tab.texts(css("#interview h3")) == ["{name_of(bib)}, bib {bib}"]
    expect tab.texts(css("#interview blockquote")) == ["“{quote(attempt, place)}”"]
    is_agape = tab.count(css("#interview ellipse.solid")) == 1
    expect is_agape == (attempt.squashes()[place] > 500_000)
    expect tab.has_text(css(".squash"), " by {attempt.squashes()[place] / 10_000} cm")
    expect tab.has_text(css(".particulars"), "Attempt {index + 1}: {attempt.gap / 1_000_000}.")
  }

  tab.hover(css("h1"))
  expect tab.count(css("#interview")) == 0
}

fn check_quote_fits(tab: BrowserTab, width: Int, height: Int) {
  card = tab.bounding_box(css("#interview"))
  expect is_inside(card, BoundingBox { x: 0.0, y: 0.0, width: F64(width), height: F64(height) })
  for part in tab.bounding_boxes(css("#interview :is(svg, h3, p, blockquote, button)")) {
    expect is_inside(part, card)
  }
}

test "on a phone held sideways, the whole quote shows, and its button replays the row" {
  set_time_limit(120s)
  (width, height, number, place, name) =
    each((844, 340, 100, 20, "Iris Wimbush"), (740, 300, 200, 39, "Len Gudgeon"))
  tab = open_touch_screen(width, height)
  scroll_dot_to(tab, number - 1, place, F64(height / 2))
  tap_dot(tab, number - 1, place)
  expect tab.has_text(css("#interview h3"), name)
  check_quote_fits(tab, width, height)

  tap_over(tab, "Replay this row", css("#interview"))
  expect tab.texts(css("dialog h2")) == ["Attempt {number}"]
}

// The longest quote of the first two years is in column 23 of 1975's attempt 71.
fn check_window(tab: BrowserTab, way: Way, width: Int, height: Int, y: Int) {
  tab.resize(width, height)
  for (index, place) in [(70, 22), (0, 0), (199, 39)] {
    tab.focus(css("#chart"))
    scroll_dot_to(tab, index, place, F64(y))
    if dot_in_window(tab, index, place).1 >= F64(height) { continue }
    open_quote(tab, way, index, place)
    check_quote_fits(tab, width, height)
    tab.press("escape")
  }
}

test "in the smallest window, a quote fits wherever its dot is and however it came up" {
  set_time_limit(240s)
  (tab, way) = (open_paper(1975, touch_screen: (360, 300)), each(Way.all))
  for y in [3, 75, 140, 160, 225, 297] { check_window(tab, way, 360, 300, y) }
}

test "a tapped quote fits in any window from 360 by 300" {
  set_time_limit(240s)
  tab = open_paper(1975, touch_screen: (1280, 800))
  var rng = random.new(4)
  for tallest in [330, 400, 500, 1100] {
    for _ in 0..4 {
      (width, height) = (rng.between(360, 1400), rng.between(300, tallest))
      check_window(tab, :finger, width, height, rng.between(3, height - 3))
    }
  }
}
