import test_tabs { BoundingBox, BrowserTab, css, wait }
import ./day { Day }
import ./film { last_frame }
import ./playing { click_row, open_committee }
import ./printout { printed_rows }

with test_tabs

fn choose_film(tab: BrowserTab, label: Str) { tab.click(css("dialog button", text: label)) }

fn chosen(tab: BrowserTab) -> List<Text> { tab.texts(css(".hindsight [aria-pressed='true']")) }

test "the switch keeps the ticks, a tick shows the rerun, and no ticks leave the page as it was" {
  set_time_limit(120s)
  tab = open_committee([])
  (screen, real) = (tab.screen(), printed_rows(tab))
  expect tab.count(css(".hindsight")) == 0
  tab.click("Speed limit")
  tab.click("Move the vans")

  click_row(tab, 26)
  wait(4s)
  expect tab.texts(css("dialog h2")) == ["Attempt 27, rerun"]
  expect tab.has_text(css("dialog header p"), "33.30 m gap, 0.90 m/s")
  expect tab.texts(css("dialog dd"))[1..3] == ["3 carriers", "Una Doyle, 119 cm"]
  choose_film(tab, "As it was")
  expect tab.texts(css("dialog h2")) == ["Attempt 27"]
  expect tab.has_text(css("dialog header p"), "31.30 m gap, 1.05 m/s")
  expect tab.texts(css("dialog dd"))[1..3] == ["9 carriers", "Rita Chung, 277 cm"]

  tab.click("Stick it back")
  expect printed_rows(tab) == real and chosen(tab) == ["As it was"]
  expect tab.has_text(css("figcaption"), "Our picture.")
  expect tab.is_checked("Speed limit") and tab.is_checked("Move the vans")
  expect tab.is_visible("1,117 flattenings")

  tab.click("Speed limit")
  rerun = printed_rows(tab)
  expect rerun != real and chosen(tab) == ["As it might have been"]
  expect tab.is_visible("1,720 flattenings")
  tab.click("As it was")
  expect printed_rows(tab) == real
  tab.click("As it might have been")
  expect printed_rows(tab) == rerun

  tab.click("Move the vans")
  expect tab.screen() == screen and printed_rows(tab) == real
}

// Two metres take 2,222 ms at 0.90 m/s, and 1,904 ms at 1.05.
test "the replay's switch plays the other film from its beginning to its end" {
  set_time_limit(120s)
  tab = open_committee(["Speed limit", "Move the vans"])
  click_row(tab, 26)

  // The row is in flight, or the film is playing, or it's over.
  wait(each(1400ms, 5s, 25s))
  choose_film(tab, "As it was")
  expect tab.value("Moment") == "1900" and tab.is_visible("Pause") and tab.count(css(".strip")) == 0
  expect tab.is_focused(css("dialog button", text: "As it was"))
  wait(25s)
  end = "{last_frame(Day(1974).attempts[26])}"
  expect tab.value("Moment") == end

  choose_film(tab, "As it was")
  expect tab.value("Moment") == end
  choose_film(tab, "As it might have been")
  expect tab.value("Moment") == "2200" and tab.count(css(".crate.upset")) == 0
}

test "at any width, nothing scrolls sideways, and no tick or switch moves the chart or the motions" {
  set_time_limit(240s)
  tab = open_committee([])
  tab.set_reduced_motion(true)
  for window_width in [360, 420, 600, 705, 900, 1088, 1089, 1280, 1600] {
    tab.resize(window_width, 3000)
    wait(100ms)
    boxes = tab.bounding_boxes(css("#chart, .motion"))
    motions = ["Dawdler to the front", "Band to the pub", "Move the vans"]
    for motion in motions { tab.click(motion) }
    for picture in ["As it was", "As it might have been"] {
      tab.click(picture)

      // The browser rounds each of the caption's lines to a 64th of a pixel.
      for i, box in tab.bounding_boxes(css("#chart, .motion")) {
        expect box.y.is_near(boxes[i].y, 0.1) and BoundingBox { ..box, y: boxes[i].y } == boxes[i]
      }

      expect not tab.overflows_horizontally(css("html, .committee, .easel"))
    }

    click_row(tab, 199)
    wait(1s)
    header = tab.bounding_box(css("dialog header"))
    expect not tab.overflows_horizontally(css("dialog"))
    choose_film(tab, "As it was")
    expect tab.bounding_box(css("dialog header")).height == header.height
    tab.press("escape")
    for motion in motions { tab.click(motion) }
  }
}

test "on a phone, taps alone win the rosette and work both switches" {
  set_time_limit(120s)
  tab = open_committee([], touch_screen: (360, 740))
  for motion in [
    "Dawdler to the front",
    "Strong tea",
    "Speed limit",
    "Speed limit",
    "Move the vans",
  ] {
    // A test scrolls in no time, so taps on two motions could land on one spot as a double tap.
    wait(1s)
    tab.tap(css(".motion b", text: motion))
  }

  expect tab.is_visible(css(".rosette")) and not tab.overflows_horizontally(css("html"))
  tab.tap("As it was")
  tab.tap(css("#chart"))
  title = tab.texts(css(".particulars"))[0]
  expect not title.contains("rerun")
  tab.tap("Replay this row")
  wait(3s)
  tab.tap(css("dialog button", text: "As it might have been"))
  expect tab.texts(css("dialog h2")) == ["{title.cut(':').0}, rerun"]
  expect not tab.overflows_horizontally(css("html, dialog"))
  tab.tap("Stick it back")
  expect chosen(tab) == ["As it might have been"]
}

test "the first order is “Running order” over either picture, and the four labels fit a phone" {
  tab = open_committee(["Speed limit"])
  tab.resize(360, 740)
  for picture in ["As it was", "As it might have been"] {
    tab.click(picture)
    expect tab.texts(css("[role='tab']"))
      == ["Running order", "Gap length", "Speed", "Who was shouting"]
    expect tab.texts(css("[role='tab'][aria-selected='true']")) == ["Running order"]
    expect not tab.overflows_horizontally(css("html, .orders, [role='tab']"))
    boxes = tab.bounding_boxes(css("[role='tab']"))
    expect boxes.all(box => box.y == boxes[0].y and 0.0 <= box.x <= 360.0 - box.width)
  }
}
