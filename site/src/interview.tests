import test_tabs { css, open_blank_tab, open_tab, wait }
import ./day { Day }
import ./reading { point_at_dot, printed_rows }

with test_tabs

test "a carrier is called flattened just when they're counted as flattened" {
  expect condition(500_000) == "Squeezed" and condition(500_001) == "Flattened"
}

test "pointing at a dot quotes its carrier, however the rows are sorted" {
  set_time_limit(120s)
  tab = open_tab("/")
  tab.click(each("As it happened", "Gap length", "Speed", "Who was shouting"))
  for (index, place) in [(0, 0), (30, 1), (77, 21), (199, 39)] {
    attempt = Day(1974).attempts[index]
    bib = attempt.line_up[place]
    point_at_dot(tab, index, place)
    expect tab.texts(css("#interview h3")) == ["{name_of(bib)}, bib {bib}"]
    expect tab.texts(css("#interview blockquote")) == ["“{quote(attempt, place)}”"]
    is_agape = tab.count(css("#interview ellipse.solid")) == 1
    expect is_agape == (attempt.squashes()[place] > 500_000)
    expect tab.has_text(css(".squash"), " by {attempt.squashes()[place] / 10_000} cm")
    expect tab.has_text(css(".particulars"), "Attempt {index + 1}: {attempt.gap / 1_000_000}.")
  }

  tab.hover(css("h1"))
  expect tab.count(css("#interview")) == 0
}

test "the arrow keys follow the printed rows and stop at the edges" {
  tab = open_tab("/")
  tab.click("Speed")
  second = Day(1974).attempts[printed_rows(tab)[1].index]
  tab.focus(css("#chart"))
  for key in ["down", "up", "left", "down", "right"] { tab.press(key) }
  expect tab.has_text(css(".particulars"), "Attempt {second.number}:")
  expect tab.has_text(css("#interview h3"), name_of(second.line_up[1]))
  tab.press("escape")
  expect tab.count(css("#interview")) == 0
}

test "the keys keep their dot in view, even with the mouse resting on the chart" {
  tab = open_tab("/")
  tab.resize(1280, 500)
  point_at_dot(tab, 100, 5)
  tab.focus(css("#chart"))
  for _ in 0..5 {
    tab.press("PageDown")
    wait(200ms)
  }

  expect tab.has_text(css(".particulars"), "Attempt 200:")
  expect 0.0 < tab.bounding_box(css("#ring")).y < 495.0
}

test "a tapped quote stays until something else is touched" {
  tab = open_blank_tab()
  tab.add_touch_screen()
  tab.visit("/")
  tab.tap(css("#chart"))
  expect tab.is_visible(css("#interview"))
  tab.tap(css("h1"))
  expect tab.count(css("#interview")) == 0
}
