import test_tabs { BrowserTab, css, open_tab, wait }
import ./playing { click_row, open_paper, open_touch_screen, point_at_dot }

with test_tabs

test "a double click on Accuse brings no objection, and doesn't skip the prize" {
  tab = open_tab("/")
  tab.type("Bib number or name", "16")
  tab.double_click("Accuse")
  expect tab.is_visible("Correction") and tab.count(css(".objection")) == 0
  tab.type("Bib number or name", "21")
  tab.double_click("Accuse")
  expect tab.is_visible("Carnival Monday, 1974")
  expect tab.has_text(css(".verdict"), "You win the melon, less the cost of 1 apology.")
}

// What the page shows after each press of a button in a whole game, which has one blank entry.
fn play_through(window_width: Int, press: fn(BrowserTab, Str)) -> List<Text> {
  tab = open_tab("/")
  tab.resize(window_width, 900)
  var screens = List<Text>()
  for entry in ["21", "16", "", "10"] {
    tab.type("Bib number or name", entry)
    for button in ["Accuse", "Read next year’s paper"] {
      if not tab.is_visible(button) { continue }
      press(tab, button)
      wait(1s)
      screens.push(tab.texts(css(".dateline, .coupon, .committee, dialog h2")).join(" | "))
    }
  }

  tab.close()
  screens
}

// The first click changes the coupon, so what the second lands on depends on the width.
test "all through a game, a double click on the coupon does what a single click does" {
  set_time_limit(120s)
  window_width = each(360, 600, 1000, 1089, 1280)
  single = play_through(window_width, (tab, button) => tab.click(button))
  expect single.size == 6 and single.count(screen => screen.contains("Our lawyers")) == 1
  expect play_through(window_width, (tab, button) => tab.double_click(button)) == single
}

test "a double tap on Accuse counts as one, but a later tap on a blank entry gets the objection" {
  tab = open_touch_screen(360, 740)
  tab.type("Bib number or name", "16")
  tab.tap("Accuse")
  wait(200ms)
  tab.tap("Accuse")
  expect tab.is_visible("Correction") and tab.count(css(".objection")) == 0
  wait(1s)
  tab.tap("Accuse")
  expect tab.count(css(".objection")) == 1
}

test "a second click doesn't close a peeling row, but Escape does" {
  tab = open_paper(1974)
  click_row(tab, 199)
  wait(300ms)
  tab.pointer_down()
  tab.pointer_up()
  expect tab.count(css("dialog")) == 1
  tab.press("escape")
  expect tab.count(css("dialog, .strip, .peeled")) == 0
}

test "with reduced motion, a double click leaves the replay open" {
  tab = open_tab("/")
  tab.resize(1366, 1300)
  tab.set_reduced_motion(true)
  click_row(tab, 199)
  wait(150ms)
  tab.pointer_down()
  tab.pointer_up()
  expect tab.texts(css("dialog h2")) == ["Attempt 200"]
}

test "a double click on any row counts as one, and the replay's controls work once they show" {
  set_time_limit(120s)
  tab = open_tab("/")
  tab.resize(800, 1300)
  tab.set_frame_rate(4)
  tab.set_reduced_motion(each(false, true))
  for index in 0..200 by 13 {
    point_at_dot(tab, index, index % 40)
    for _ in 0..2 {
      tab.pointer_down()
      tab.pointer_up()
      wait(Duration.from_ms(100 + index))
    }

    expect tab.texts(css("dialog h2, .controls button")) == ["Attempt {index + 1}", "Pause"]
    wait(1400ms)
    tab.click("Stick it back")
    expect tab.count(css("dialog")) == 0
  }
}
