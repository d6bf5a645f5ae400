import test_tabs { BoundingBox, BrowserTab, css, open_tab, wait }
import ./crew { name_of }
import ./day { Day }
import ./orders { particulars }
import ./playing {
  Way, hover_dot, move_mouse_to, open_committee, open_quote, open_touch_screen, point_at_dot,
  scroll_dot_to, scroll_to, tap_at, tap_dot, tap_over,
}
import ./printout {
  dot_in_window, dot_position, is_inside, middle_of_overlap, numbers_at, numbers_in, printed_row,
  printed_rows,
}

with test_tabs

test "the pointer finds its dot in every row and every column, on a desk or a phone" {
  set_time_limit(120s)
  (window_width, order) = each((1280, "Gap length"), (360, "Who was shouting"))
  tab = open_tab("/")
  tab.resize(window_width, 900)
  tab.click(order)
  for index, attempt in Day(1974).attempts {
    bib = attempt.line_up[index % 40]
    point_at_dot(tab, index, index % 40)
    expect tab.texts(css("#interview h3, .particulars"))
      == ["{name_of(bib)}, bib {bib}", "Attempt {index + 1}: {particulars(attempt)}"]
  }
}

test "the arrow keys follow the printed rows and stop at the edges" {
  tab = open_tab("/")
  tab.click("Speed")
  second = Day(1974).attempts[printed_rows(tab)[1].index]
  tab.focus(css("#chart"))
  for key in ["down", "up", "left", "down", "right"] { tab.press(key) }
  expect tab.has_text(css(".particulars"), "Attempt {second.number}:")
  expect tab.has_text(css("#interview h3"), name_of(second.line_up[1]))
  tab.press("escape")
  expect tab.count(css("#interview")) == 0
}

fn check_len_is_quoted(tab: BrowserTab) {
  expect tab.texts(css("#interview h3, .squash")) == ["Len Gudgeon, bib 38", "Laminated by 163 cm"]
  expect tab.has_text(css(".particulars"), "Attempt 21:")
}

test "Page Down goes twenty rows, Ctrl and Alt go nowhere, Space replays and Tab ends the quote" {
  tab = open_tab("/")
  tab.focus(css("#chart"))
  tab.press("down")
  for key in ["PageDown", "ctrl+right", "alt+down"] {
    tab.press(key)
    check_len_is_quoted(tab)
  }

  tab.press("space")
  expect tab.texts(css("dialog h2")) == ["Attempt 21"]
  tab.press("escape")
  tab.press("down")
  check_len_is_quoted(tab)
  tab.press("tab")
  expect tab.count(css("#interview")) == 0
}

test "the keys keep their dot in view, even with the mouse resting on the chart" {
  tab = open_tab("/")
  tab.resize(1280, 500)
  point_at_dot(tab, 100, 5)
  tab.focus(css("#chart"))
  for _ in 0..5 {
    tab.press("PageDown")
    wait(200ms)
  }

  expect tab.has_text(css(".particulars"), "Attempt 200:")
  expect 0.0 < tab.bounding_box(css("#ring")).y < 495.0
}

test "a tapped quote stays until something else is touched" {
  tab = open_touch_screen(1280, 800)
  tab.tap(css("#chart"))
  expect tab.is_visible(css("#interview"))
  tab.tap(css("h1"))
  expect tab.count(css("#interview")) == 0
}

test "a finger finds its dot on a phone, where rows are under two pixels apart" {
  set_time_limit(120s)
  tab = open_touch_screen(360, 900)
  tab.tap("Who was shouting")
  attempts = Day(1974).attempts
  for place in 0..40 {
    attempt = attempts[place * 5]
    bib = attempt.line_up[place]
    (x, y) = dot_position(tab, place * 5, place)
    tab.finger_down(css("#chart"), x, y)
    tab.finger_up()
    expect tab.texts(css("#interview h3, .particulars"))
      == ["{name_of(bib)}, bib {bib}", "Attempt {attempt.number}: {particulars(attempt)}"]
    tab.tap(css("figcaption"))
  }
}

test "a click replays the row that's being quoted, even at the very edge of a dot" {
  set_time_limit(120s)
  tab = open_tab("/")
  tab.set_reduced_motion(true)
  (x, y) = dot_position(tab, 50, 20)
  for step in 0..16 {
    tab.point_at(css("#chart"), x + 4.0, y + F64(step) * 0.3)
    quoted = tab.texts(css(".particulars"))[0]
    tab.pointer_down()
    tab.pointer_up()
    expect tab.texts(css("dialog h2")) == [quoted.cut(':').0]
    tab.press("escape")
  }
}

test "a press that's dragged off the chart and let go replays nothing" {
  tab = open_tab("/")
  point_at_dot(tab, 50, 20)
  tab.pointer_down()
  tab.point_at(css("#chart"), tab.bounding_box(css("#chart")).width + 150.0, 300.0)
  tab.pointer_up()
  expect tab.count(css("dialog, #interview")) == 0
}

// It's held sideways.
const tablet = (1180, 820)

test "a tap on Hari's words puts them away, and doesn't turn the year" {
  set_time_limit(120s)
  tab = open_committee(["Strong tea"], touch_screen: tablet)
  wait(1s)
  scroll_to(tab, 200.0)
  tap_dot(tab, 89, 39)
  expect tab.texts(css("#interview blockquote")) == ["“I only came out for a loaf.”"]
  tap_over(tab, css("#interview blockquote"), "Read next year’s paper")
  expect tab.count(css("#interview")) == 0
  expect tab.is_visible("Carnival Monday, 1974") and tab.is_checked("Strong tea")
}

test "a tap on Rita's portrait puts it away, and carries no motion" {
  set_time_limit(120s)
  tab = open_committee([], touch_screen: tablet)
  wait(1s)
  scroll_to(tab, 200.0)
  tap_dot(tab, 19, 0)
  expect tab.texts(css("#interview h3")) == ["Rita Chung, bib 18"]
  tap_over(tab, css("#interview svg"), css(".motion", showing: "Strong tea"))
  expect tab.count(css("#interview, .motion :checked")) == 0
  expect tab.has_text(css("figcaption"), "Our picture.")
}

// A mouse is left out where it would move the quote before it could press it: over the dots, or
// when the quote is following it.
test "however a quote came up, a press on it puts it away and works nothing that it hides" {
  set_time_limit(240s)
  (opened_by, pressed_by): (Way, Way) = each(
    (:finger, :finger),
    (:mouse, :finger),
    (:keys, :finger),
    (:finger, :mouse),
    (:keys, :mouse),
  )
  tab = open_committee(["Strong tea"], touch_screen: tablet)
  wait(1s)
  news = css(".dateline, figcaption, .minutes, dialog")
  before = tab.texts(news)
  controls = css(if pressed_by == :finger { "button, label, #chart" } else { "button, label" })

  // Between them, these quotes cover the motions, "Stop press", the switch and the tabs.
  for (height, top, index, place) in [
    (820, 200.0, 19, 0), (820, 200.0, 92, 39), (480, 0.0, 1, 20),
  ] {
    tab.resize(1180, height)
    tab.focus(css("#chart"))
    scroll_to(tab, top)
    open_quote(tab, opened_by, index, place)
    (card, last_line) = (tab.bounding_box(css("#interview")), tab.bounding_box(css(".particulars")))
    above_button = BoundingBox { ..card, height: last_line.y + last_line.height - card.y }
    hidden = tab.bounding_boxes(controls).filter(control => control.overlaps(above_button))
    expect not hidden.is_empty()

    for i, control in hidden {
      if i > 0 { open_quote(tab, opened_by, index, place) }
      (x, y) = middle_of_overlap(above_button, control)
      if pressed_by == :finger {
        tap_at(tab, x, y)
      } else {
        move_mouse_to(tab, x, y)
        tab.pointer_down()
        tab.pointer_up()
      }

      expect tab.count(css("#interview")) == 0 and tab.texts(news) == before
    }
  }
}

test "however a quote came up, a mouse reaches the dot under it, and can replay that row" {
  set_time_limit(120s)
  tab = open_touch_screen(1180, 820)
  tab.focus(css("#chart"))
  scroll_to(tab, 200.0)
  open_quote(tab, each(Way.all), 19, 20)
  (x, y) = dot_in_window(tab, 39, 22)
  dot = BoundingBox { x, y, width: 1.0, height: 1.0 }
  expect tab.bounding_box(css("#interview")).overlaps(dot)

  point_at_dot(tab, 39, 22)
  expect tab.has_text(css(".particulars"), "Attempt 40:")
  expect tab.has_text(css("#interview h3"), name_of(Day(1974).attempts[39].line_up[22]))
  tab.pointer_down()
  tab.pointer_up()
  expect tab.texts(css("dialog h2")) == ["Attempt 40"]
}

test "a tapped quote's button takes a click from the mouse too" {
  tab = open_touch_screen(1180, 820)
  tap_dot(tab, 19, 20)
  tab.click("Replay this row")
  expect tab.texts(css("dialog h2")) == ["Attempt 20"]
}

// The number of the attempt whose row is lit, which has to be the one that's quoted.
fn lit_attempt(tab: BrowserTab) -> Int {
  quoted = numbers_in(tab.texts(css(".particulars"))[0].replace(":", " "))[0]
  number = quoted.to_int() else panic("an attempt has a number")
  expect numbers_at(tab, "#ring", "cy")[0].is_near(printed_row(tab, number - 1).y, 0.01)
  number
}

test "after the wheel has turned under a resting mouse, a click replays the row that's lit" {
  tab = open_tab("/")
  tab.resize(1280, 720)
  hover_dot(tab, 40, 10)
  expect lit_attempt(tab) == 41
  tab.scroll_by(css("body"), 0.0, 100.0)
  wait(1s)
  number = lit_attempt(tab)
  tab.pointer_down()
  tab.pointer_up()
  expect tab.texts(css("dialog h2")) == ["Attempt {number}"]
}

// Everything that can move the lit row, or the chart, while the mouse keeps still.
type Upset = wheel_down | wheel_up | arrow_key | page_key | tap | resize

fn upset_chart(tab: BrowserTab, upset: Upset) {
  match upset {
    :wheel_down => tab.scroll_by(css("body"), 0.0, 100.0)
    :wheel_up => tab.scroll_by(css("body"), 0.0, -60.0)
    :arrow_key => tab.press("down")
    :page_key => tab.press("PageUp")
    :tap => tap_dot(tab, 50, 36)
    :resize => tab.resize(1200, 720)
  }

  wait(500ms)
}

test "whatever happens between pointing and clicking, the replay is of the lit and quoted row" {
  set_time_limit(240s)
  (tab, first) = (open_touch_screen(1280, 720), each(Upset.all))
  tab.set_frame_rate(4)
  for second in Upset.all {
    tab.resize(1280, 720)
    tab.focus(css("#chart"))
    scroll_to(tab, 200.0)
    hover_dot(tab, 70, 10)
    (x, y) = dot_in_window(tab, 70, 10)
    for upset in [first, second] { upset_chart(tab, upset) }

    // A click on a quote that the mouse didn't bring up only puts it away.
    number = lit_attempt(tab)
    is_put_away = [first, second].any(upset => upset is :arrow_key | :page_key | :tap)
      and is_inside(
        BoundingBox { x, y, width: 0.0, height: 0.0 },
        tab.bounding_box(css("#interview")),
      )
    tab.pointer_down()
    tab.pointer_up()
    expect tab.count(css("#interview")) == 0
    expect tab.texts(css("dialog h2")) == if is_put_away { [] } else { ["Attempt {number}"] }
    tab.press("escape")
  }
}

test "the lit row follows a resting mouse through a scroll, and a click needs no row to be lit" {
  tab = open_tab("/")
  tab.resize(1280, 720)
  tab.focus(css("#chart"))
  scroll_to(tab, 0.0)
  hover_dot(tab, 40, 10)
  tab.scroll_by(css("body"), 0.0, 100.0)
  wait(1s)
  expect lit_attempt(tab) == 69

  tab.press("escape")
  expect tab.count(css("#interview")) == 0
  tab.pointer_down()
  tab.pointer_up()
  expect tab.texts(css("dialog h2")) == ["Attempt 69"]
}

test "when the chart scrolls out from under the mouse, the quote goes and a click replays nothing" {
  tab = open_tab("/")
  tab.resize(1280, 500)
  scroll_dot_to(tab, 189, 10, 400.0)
  expect dot_in_window(tab, 189, 10).1.is_near(400.0, 1.0)
  hover_dot(tab, 189, 10)
  expect lit_attempt(tab) == 190 and tab.has_text(css("#interview h3"), "Xavier Potts")

  tab.scroll_by(css("body"), 0.0, 100.0)
  wait(1s)
  chart = tab.bounding_box(css("#chart"))
  expect chart.y + chart.height < 400.0 and tab.count(css("#interview")) == 0
  tab.pointer_down()
  tab.pointer_up()
  expect tab.count(css("dialog, #interview")) == 0
}

test "the keys open a replay, and go on from the same dot afterward" {
  tab = open_tab("/")
  tab.focus(css("#chart"))
  for key in ["enter", "down", "down", "down", "enter"] { tab.press(key) }
  expect tab.texts(css("dialog h2")) == ["Attempt 3"]
  tab.press("escape")
  tab.press("down")
  expect tab.has_text(css(".particulars"), "Attempt 3:")
}

test "a finger gets the quote first, and then a button for the replay" {
  tab = open_touch_screen(1280, 800)
  tab.tap(css("#chart"))
  expect tab.count(css("dialog")) == 0
  title = tab.texts(css(".particulars"))[0]
  tab.tap("Replay this row")
  expect tab.texts(css("dialog h2")) == [title.cut(':').0]
}
