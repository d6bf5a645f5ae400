import test_tabs { BrowserTab, css, open_blank_tab, wait }

with test_tabs

// With reduced motion, the rows are in their places as soon as they're sorted.
fn open_by_shouter(window_width: Int) -> BrowserTab {
  tab = open_blank_tab()
  tab.add_touch_screen()
  tab.set_reduced_motion(true)
  tab.resize(window_width, 740)
  tab.visit("/")
  tab.tap("Who was shouting")
  wait(1s)
  tab
}

// A line of 10-pixel type is 11 pixels tall.
test "on a phone, the bibs are in type of at least 10 pixels" {
  bibs = open_by_shouter(each(390, 360)).bounding_boxes(css(".bib"))
  expect bibs.size == 200
  for bib in bibs { expect bib.height.round() >= 11.0 }
}

fn check_bibs(tab: BrowserTab) {
  chart = tab.bounding_box(css("#chart"))
  scale = chart.width / 780.0
  (bibs, rows) = (tab.bounding_boxes(css(".bib")), tab.bounding_boxes(css(".dots path")))
  expect bibs.size == 200 and not tab.overflows_horizontally(css("html"))
  for i, bib in bibs {
    expect bib.height.round() >= 11.0
    expect (bib.x + bib.width / 2.0).is_near(chart.x + F64(63 + i % 40 * 18) * scale, 0.5)
    expect not bibs[..i].any(other => other.overlaps(bib))
    expect not rows.any(row => row.overlaps(bib))
    expect chart.y <= bib.y and rows.count(row => row.y < bib.y) == i / 40 * 40
  }
}

// At 1089 the page goes to three columns, which narrows the chart again.
test "at any width, each bib is legible, over its own column and clear of all other ink" {
  set_time_limit(120s)
  tab = open_by_shouter(1280)
  for window_width in [1280, 1089] + List.filled_by(30, step => 360 + step * 37) {
    tab.resize(window_width, 740)
    wait(100ms)
    check_bibs(tab)
  }
}
