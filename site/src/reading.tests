// Reads the chart back from the page, with no help from the code that laid it out.
import test_tabs { BrowserTab, css, open_blank_tab, open_tab }
import ./attempt { Attempt }
import ./day { Day }
import ./samples { dawdler_of }

pub data PrintedRow { index: Int, x: F64, y: F64, radii: List<F64> }

pub fn numbers_in(text: Str) -> List<F64> {
  spaced = text.replace("px", " ").replace("(", " ").replace(")", " ").replace(",", " ")
  spaced.words().list().filter_map(word => word.to_float())
}

pub fn numbers_at(tab: BrowserTab, selector: Str, attribute: Str) -> List<F64> {
  numbers_in(tab.attribute(css(selector), attribute) else "")
}

pub fn printed_row(tab: BrowserTab, index: Int) -> PrintedRow {
  target = css(".dots path:nth-child({index + 1})")
  start = numbers_in(tab.attribute(target, "style") else "")
  radii = numbers_in(tab.attribute(target, "d") else "").chunks(16).map(dot => dot[2])
  PrintedRow { index, x: start[0], y: start[1], radii }
}

// From the top of the chart to the bottom.
pub fn printed_rows(tab: BrowserTab) -> List<PrintedRow> {
  List.filled_by(200, index => printed_row(tab, index)).sorted_by(row => row.y)
}

// Where a dot is printed, in pixels from the chart's corner.
pub fn dot_position(tab: BrowserTab, index: Int, place: Int) -> (F64, F64) {
  row = printed_row(tab, index)
  scale = tab.bounding_box(css("#chart")).width / 780.0
  ((row.x + 9.0 + 18.0 * F64(place)) * scale, row.y * scale)
}

pub fn point_at_dot(tab: BrowserTab, index: Int, place: Int) {
  (x, y) = dot_position(tab, index, place)
  tab.point_at(css("#chart"), x, y)
}

pub fn click_row(tab: BrowserTab, index: Int) {
  point_at_dot(tab, index, 20)
  tab.pointer_down()
  tab.pointer_up()
}

// These two take a point in the window, and don't mind what's there.
pub fn tap_at(tab: BrowserTab, x: F64, y: F64) {
  body = tab.bounding_box(css("body"))
  tab.finger_down(css("body"), x - body.x, y - body.y)
  tab.finger_up()
}

pub fn move_mouse_to(tab: BrowserTab, x: F64, y: F64) {
  body = tab.bounding_box(css("body"))
  tab.point_at(css("body"), x - body.x, y - body.y)
}

pub fn dot_in_window(tab: BrowserTab, index: Int, place: Int) -> (F64, F64) {
  (chart, (x, y)) = (tab.bounding_box(css("#chart")), dot_position(tab, index, place))
  (chart.x + x, chart.y + y)
}

// Unlike a step on the chart itself, these two don't scroll it into view first.
pub fn tap_dot(tab: BrowserTab, index: Int, place: Int) {
  (x, y) = dot_in_window(tab, index, place)
  tap_at(tab, x, y)
}

pub fn hover_dot(tab: BrowserTab, index: Int, place: Int) {
  (x, y) = dot_in_window(tab, index, place)
  move_mouse_to(tab, x, y)
}

// Scrolls until this many pixels of the page are above the window, and leaves the mouse in a
// corner.
pub fn scroll_to(tab: BrowserTab, top: F64) {
  tab.scroll_by(css("body"), 0.0, top + tab.bounding_box(css("body")).y)
  move_mouse_to(tab, 2.0, 2.0)
}

pub fn open_touch_screen(width: Int, height: Int) -> BrowserTab {
  tab = open_blank_tab()
  tab.add_touch_screen()
  tab.resize(width, height)
  tab.visit("/")
  tab
}

pub fn send_coupon(tab: BrowserTab, who: Str) {
  tab.type("Bib number or name", who)
  tab.click("Accuse")
}

// Solves every paper before this year's.
pub fn open_paper(year: Int) -> BrowserTab {
  tab = open_tab("/")
  tab.set_frame_rate(4)
  for earlier in 1974..year {
    send_coupon(tab, "{dawdler_of(Day(earlier).attempts)}")
    tab.click("Read next year’s paper")
  }

  tab
}

// The blocks in which each bib starts a solid stripe, once the rows are sorted by who was shouting.
pub fn printed_stripes(tab: BrowserTab) -> Map<Text, List<Int>> {
  bibs = tab.texts(css(".bib"))
  var stripes = Map<Text, List<Int>>()
  for block, rows in printed_rows(tab).chunks(40) {
    is_solid = List.filled_by(40, place => rows.all(row => row.radii[place] >= 4.5))
    for place in 1..40 {
      if is_solid[place] and not is_solid[place - 1] {
        stripes.get_or_insert(bibs[block * 40 + place], []).push(block)
      }
    }
  }

  stripes
}

// The paper of 1974, with Una Doyle named and these motions ticked.
pub fn open_committee(motions: [Str]) -> BrowserTab {
  tab = open_tab("/")
  tab.set_frame_rate(4)
  send_coupon(tab, "21")
  for motion in motions { tab.click(motion) }
  tab
}

// Winds the open replay to each of its latecomers in turn, and reads the commentary.
pub fn remarks_on_latecomers(tab: BrowserTab, attempt: Attempt) -> List<Text> {
  var remarks = List<Text>()
  for place, delay in attempt.delays {
    if delay < 900 { continue }
    tab.type("Moment", "{attempt.heard_at(place).round_up(50)}")
    remarks.append(tab.texts(css(".controls p")))
  }

  remarks
}
