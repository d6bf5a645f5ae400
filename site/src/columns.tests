import test_tabs { BrowserTab, css, open_tab, wait }

with test_tabs

// Compares each of the key's dots, in pixels, with the chart's dot for the squash on its label.
fn check_key(tab: BrowserTab, window_width: Int) {
  tab.resize(window_width, 900)
  wait(100ms)
  scale = tab.bounding_box(css("#chart")).width / 780.0
  labels = tab.texts(css(".key text"))
  for i, dot in tab.bounding_boxes(css(".key circle")) {
    centimetres = labels[i].cut(' ').0.to_int() else panic("a label begins with a number")
    expect dot.width.is_near(2.0 * dot_radius(centimetres * 10_000) * scale, 0.05)
  }
}

test "on a phone, the key's dots are the size of the chart's" { check_key(open_tab("/"), 360) }

test "the key's dots are the size of the chart's at any width" {
  set_time_limit(120s)
  tab = open_tab("/")
  for window_width in 320..1600 by 67 { check_key(tab, window_width) }
}
