import random
import test_tabs { BrowserTab, css, open_tab, wait }
import ./day { Day }
import ./film { messenger }
import ./playing { click_row, open_paper, send_coupon }
import ./samples { tidy }

test "the film begins and ends wide, and even a phone keeps the shout in view" {
  width = close_up_width(324.0, 259.0)
  for attempt in Day(1974).attempts {
    expect shot_at(attempt, first_frame(attempt), width) == wide_shot
    expect shot_at(attempt, last_frame(attempt), width) == wide_shot
    for time in attempt.shouted_at()..attempt.duration() by 300 {
      shot = shot_at(attempt, time, width)
      place = messenger(attempt, time) else panic("somebody has the message")
      expect shot.left < F64(attempt.at(time)[place].position / centimetre) < shot.left + shot.width
    }
  }
}

test "no frame's close-up runs off the end of the street" (width: u16, height: u16, time: u16) {
  shot = shot_at(tidy(), Int(time) % 10_000, close_up_width(F64(width), F64(height)))
  expect -580.001 < shot.left and shot.left + shot.width < 4060.001
}

fn check_headroom(tab: BrowserTab, parts: Str) {
  frame = tab.bounding_box(css("#street"))
  for part in tab.bounding_boxes(css(parts)) {
    expect frame.y <= part.y and part.y + part.height <= frame.y + frame.height
  }
}

test "a phone on its side shows the stall and the shouter's words" with test_tabs {
  tab = open_tab("/")
  tab.resize(844, 340)
  tab.set_frame_rate(4)
  click_row(tab, 0)
  wait(5s)
  check_headroom(tab, ".crate rect, .balloon")
}

// Attempt 48 throws the dawdler, who's labelled once accused, deep into the stall.
test "however the window is reshaped, the top and bottom of the action are in view" with test_tabs {
  set_time_limit(120s)
  attempt = Day(1974).attempts[47]
  tab = open_paper(1974)
  send_coupon(tab, "21")
  click_row(tab, 47)
  wait(3s)

  var rng = random.new(1)
  for time in first_frame(attempt)..=last_frame(attempt) by 250 {
    window_width = rng.between(320, 2000)
    tab.resize(window_width, rng.between(280, 1100))
    tab.type("Moment", "{time}")
    wait(500ms)
    check_headroom(tab, ".dragon path, .crate rect, .balloon, .band")
  }
}

test "from the first frame to the last, the band is clear of the bottom edge" with test_tabs {
  set_time_limit(120s)
  attempt = Day(1974).attempts[26]
  (window_width, window_height) = each((360, 740), (1280, 900), (1280, 400))
  tab = open_paper(1974)
  click_row(tab, 26)
  tab.resize(window_width, window_height)
  wait(3s)
  expect tab.count(css(".band")) == 1
  for time in first_frame(attempt)..=last_frame(attempt) by 250 {
    tab.type("Moment", "{time}")
    check_headroom(tab, ".band")
  }
}
