import test_tabs { BrowserTab, css, open_tab, wait }
import ./day { Day }
import ./film { messenger }
import ./reading { click_row }

test "the film begins and ends wide, and even a phone keeps the shout in view" {
  width = close_up_width(360)
  for attempt in Day(1974).attempts {
    expect shot_at(attempt, first_frame(attempt), width) == wide_shot
    expect shot_at(attempt, last_frame(attempt), width) == wide_shot
    for time in attempt.shouted_at()..attempt.duration() by 300 {
      shot = shot_at(attempt, time, width)
      place = messenger(attempt, time) else panic("somebody has the message")
      expect shot.left < F64(attempt.at(time)[place].position / centimetre) < shot.left + shot.width
    }
  }
}

fn check_headroom(tab: BrowserTab, parts: Str) {
  frame = tab.bounding_box(css("#street"))
  for part in tab.bounding_boxes(css(parts)) {
    expect frame.y <= part.y and part.y + part.height <= frame.y + frame.height
  }
}

test "a phone on its side shows the stall and the shouter's words" with test_tabs {
  tab = open_tab("/")
  tab.resize(844, 340)
  tab.set_frame_rate(4)
  click_row(tab, 0)
  wait(5s)
  check_headroom(tab, ".crate rect, .balloon")
}
