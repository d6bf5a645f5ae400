import test_tabs { BrowserTab, css, open_blank_tab, wait }

with test_tabs

// With reduced motion, the rows are in their places as soon as they're sorted.
fn open_by_shouter(window_width: Int) -> BrowserTab {
  tab = open_blank_tab()
  tab.add_touch_screen()
  tab.set_reduced_motion(true)
  tab.resize(window_width, 740)
  tab.visit("/")
  tab.tap("Who was shouting")
  wait(1s)
  tab
}

// A line of 10-pixel type is 11 pixels tall.
test "on a phone, the bibs are in type of at least 10 pixels" {
  bibs = open_by_shouter(each(390, 360)).bounding_boxes(css(".bib"))
  expect bibs.size == 200
  for bib in bibs { expect bib.height.round() >= 11.0 }
}
