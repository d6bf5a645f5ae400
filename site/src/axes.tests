import test_tabs { BrowserTab, css, wait }
import ./playing { open_touch_screen }
import ./printout { dot_position, numbers_at, printed_rows }

with test_tabs

// With reduced motion, the rows are in their places as soon as they're sorted.
fn open_by_shouter(window_width: Int) -> BrowserTab {
  tab = open_touch_screen(window_width, 740)
  tab.set_reduced_motion(true)
  tab.tap("Who was shouting")
  wait(1s)
  tab
}

// A line of 10-pixel type is 11 pixels tall.
test "on a phone, the bibs are in type of at least 10 pixels" {
  bibs = open_by_shouter(each(390, 360)).bounding_boxes(css(".bib"))
  expect bibs.size == 200
  for bib in bibs { expect bib.height.round() >= 11.0 }
}

fn check_bibs(tab: BrowserTab) {
  chart = tab.bounding_box(css("#chart"))
  scale = chart.width / 780.0
  (bibs, rows) = (tab.bounding_boxes(css(".bib")), tab.bounding_boxes(css(".dots path")))
  expect bibs.size == 200 and not tab.overflows_horizontally(css("html"))
  expect numbers_at(tab, ".line-up:first-child .bib:last-child", "font-size")[0] * scale >= 10.0
  for i, bib in bibs {
    expect bib.height.round() >= 11.0
    expect (bib.x + bib.width / 2.0).is_near(chart.x + F64(63 + i % 40 * 18) * scale, 0.5)
    expect not bibs[..i].any(other => other.overlaps(bib))
    expect not rows.any(row => row.overlaps(bib))
    expect chart.y <= bib.y and rows.count(row => row.y < bib.y) == i / 40 * 40
  }

  // Bibs on two lines each have a leader, which runs down to their column and crosses no other.
  if bibs[0].y == bibs[1].y { return }
  leaders = tab.bounding_boxes(css(".leader"))
  for i, bib in bibs {
    expect leaders[i].x.is_near(bib.x + bib.width / 2.0, 1.0)
    expect leaders[i].y.is_near(bib.y + bib.height, 2.0)
    expect rows.any(row => row.y < leaders[i].y + leaders[i].height < row.y + row.height)
    expect bibs.all(other => other == bib or not other.overlaps(leaders[i]))
  }
}

// At 1089 the page goes to three columns, which narrows the chart again.
test "at any width, each bib is legible, over its own column and clear of all other ink" {
  set_time_limit(120s)
  tab = open_by_shouter(1280)
  for window_width in [1280, 1089] + List.filled_by(30, step => 360 + step * 37) {
    tab.resize(window_width, 740)
    wait(100ms)
    check_bibs(tab)
  }
}

test "on a phone, 21 heads each block's solid stripe, and a tap there finds Una Doyle" {
  set_time_limit(120s)
  tab = open_by_shouter(each(360, 390, 600))
  bibs = tab.texts(css(".bib"))
  for block, rows in printed_rows(tab).chunks(40) {
    place = bibs[block * 40..].find("21") else panic("every bib is printed")
    expect rows.all(row => row.radii[place] >= 4.5) and rows.any(row => row.radii[place - 1] < 4.5)

    index = rows[block * 39 / 4].index
    (x, y) = dot_position(tab, index, place)
    tab.finger_down(css("#chart"), x, y)
    tab.finger_up()
    expect tab.texts(css("#interview h3")) == ["Una Doyle, bib 21"]
    tab.tap("Replay this row")
    expect tab.texts(css("dialog h2")) == ["Attempt {index + 1}"]
    tab.press("escape")
  }
}

// Checks all the words round the chart that aren't bibs.
fn check_words(tab: BrowserTab, count: Int) {
  scale = tab.bounding_box(css("#chart")).width / 780.0
  words = tab.bounding_boxes(css(".axes text:not(.bib)"))
  ink = tab.bounding_boxes(css(".dots path, .bib, figcaption, .key, .story"))
  expect words.size == count and not tab.overflows_horizontally(css("html"))
  for i, word in words {
    selector = ".axes > text:nth-child({i + 1}), .line-up:nth-child({i + 1}) .shouter"
    expect numbers_at(tab, selector, "font-size")[0] * scale >= 10.0 and word.height.round() >= 11.0
    expect word.x >= 0.0 and not words[..i].any(other => other.overlaps(word))
    expect not ink.any(other => other.overlaps(word))
  }
}

test "at any width, the readings and the words along the top are legible, and overlap nothing" {
  set_time_limit(120s)
  (order, count) =
    each(("Gap length", 12), ("Speed", 12), ("Running order", 12), ("Who was shouting", 5))
  tab = open_by_shouter(360)
  tab.tap(order)
  for window_width in List.filled_by(12, step => 360 + step * 30) + [900, 1089, 1280] {
    tab.resize(window_width, 740)
    wait(100ms)
    check_words(tab, count)
  }
}
