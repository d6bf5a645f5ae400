// Opens the paper and plays it, as a reader would.
import test_tabs { BrowserTab, css, open_blank_tab, open_tab }
import ./attempt { Attempt }
import ./day { Day }
import ./models { dawdler_of }
import ./printout { dot_in_window, dot_position, middle_of_overlap }

pub fn open_touch_screen(width: Int, height: Int) -> BrowserTab {
  tab = open_blank_tab()
  tab.add_touch_screen()
  tab.resize(width, height)
  tab.visit("/")
  tab
}

// Solves every paper before this year's. `touch_screen` is a width and a height.
pub fn open_paper(year: Int, touch_screen: (Int, Int)? = none) -> BrowserTab {
  tab = match touch_screen {
    some((width, height)) => open_touch_screen(width, height)
    none => open_tab("/")
  }

  tab.set_frame_rate(4)
  for earlier in 1974..year {
    send_coupon(tab, "{dawdler_of(Day(earlier).attempts)}")
    tab.click("Read next year’s paper")
  }

  tab
}

// The paper of 1974, with Una Doyle named and these motions ticked.
pub fn open_committee(motions: [Str], touch_screen: (Int, Int)? = none) -> BrowserTab {
  tab = open_paper(1974, touch_screen: touch_screen)
  send_coupon(tab, "21")
  for motion in motions {
    if touch_screen is none { tab.click(motion) } else { tab.tap(motion) }
  }

  tab
}

pub fn send_coupon(tab: BrowserTab, who: Str) {
  tab.type("Bib number or name", who)
  tab.click("Accuse")
}

pub fn point_at_dot(tab: BrowserTab, index: Int, place: Int) {
  (x, y) = dot_position(tab, index, place)
  tab.point_at(css("#chart"), x, y)
}

pub fn click_row(tab: BrowserTab, index: Int) {
  point_at_dot(tab, index, 20)
  tab.pointer_down()
  tab.pointer_up()
}

// These two take a point in the window, and don't mind what's there.
pub fn tap_at(tab: BrowserTab, x: F64, y: F64) {
  body = tab.bounding_box(css("body"))
  tab.finger_down(css("body"), x - body.x, y - body.y)
  tab.finger_up()
}

pub fn move_mouse_to(tab: BrowserTab, x: F64, y: F64) {
  body = tab.bounding_box(css("body"))
  tab.point_at(css("body"), x - body.x, y - body.y)
}

// Unlike a step on the chart itself, these two don't scroll it into view first.
pub fn tap_dot(tab: BrowserTab, index: Int, place: Int) {
  (x, y) = dot_in_window(tab, index, place)
  tap_at(tab, x, y)
}

pub fn hover_dot(tab: BrowserTab, index: Int, place: Int) {
  (x, y) = dot_in_window(tab, index, place)
  move_mouse_to(tab, x, y)
}

// Scrolls until this many pixels of the page are above the window, and leaves the mouse in a
// corner.
pub fn scroll_to(tab: BrowserTab, top: F64) {
  tab.scroll_by(css("body"), 0.0, top + tab.bounding_box(css("body")).y)
  move_mouse_to(tab, 2.0, 2.0)
}

// Winds the open replay to each of its latecomers in turn, and reads the commentary.
pub fn remarks_on_latecomers(tab: BrowserTab, attempt: Attempt) -> List<Text> {
  var remarks = List<Text>()
  for place, delay in attempt.delays {
    if delay < 900 { continue }
    tab.type("Moment", "{attempt.heard_at(place).round_up(50)}")
    remarks.append(tab.texts(css(".controls p")))
  }

  remarks
}

// Scrolls until this dot is that far down the window, or as near to that as the page goes.
pub fn scroll_dot_to(tab: BrowserTab, index: Int, place: Int, y: F64) {
  scroll_to(tab, dot_in_window(tab, index, place).1 - tab.bounding_box(css("body")).y - y)
}

pub type Way = finger | mouse | keys

// The keys need the chart to have the focus already, since giving it that would scroll the page.
pub fn open_quote(tab: BrowserTab, way: Way, index: Int, place: Int) {
  move_mouse_to(tab, 2.0, 2.0)
  if way == :finger { tap_dot(tab, index, place) } else { hover_dot(tab, index, place) }
  if way == :keys {
    for key in if index == 0 { ["down", "up"] } else { ["up", "down"] } { tab.press(key) }
  }

  expect tab.has_text(css(".particulars"), "Attempt {index + 1}")
}

pub fn tap_over(tab: BrowserTab, part: Str, control: Str) {
  (x, y) = middle_of_overlap(tab.bounding_box(part), tab.bounding_box(control))
  tap_at(tab, x, y)
}
