import random
import test_tabs { BrowserTab, css, open_tab, wait }
import ./crew { Shouter }
import ./day { Day }
import ./film { first_frame }
import ./playing { click_row, open_committee, open_paper, point_at_dot }
import ./printout { is_inside }

with test_tabs

// The street crops the words, and so does the dialog if it scrolls. 10-pixel type is 11 pixels
// tall.
fn check_readable(tab: BrowserTab, words: Str) {
  printed = tab.bounding_box(css(".balloon text", text: words))
  for frame in tab.bounding_boxes(css("dialog, #street")) { expect is_inside(printed, frame) }
  expect printed.height.round() >= 11.0
}

test "as the film plays, the cry is whole for a second and a half, and never shown in part" {
  set_time_limit(120s)
  (index, window_width, window_height, is_calm) =
    each((26, 1280, 900, false), (1, 360, 740, false), (1, 360, 740, true), (1, 640, 280, false))
  attempt = Day(1974).attempts[index]
  tab = open_tab("/")
  tab.resize(window_width, window_height)
  tab.set_reduced_motion(is_calm)
  tab.set_frame_rate(4)
  click_row(tab, index)

  var sightings = 0
  for _ in 0..48 {
    wait(250ms)
    if not tab.texts(css(".balloon")).has(attempt.shouter.cry) { continue }
    check_readable(tab, attempt.shouter.cry)
    sightings += 1
  }

  expect sightings >= 7 and not tab.texts(css(".balloon")).has(attempt.shouter.cry)
}

test "every shouter's words can be read in any window, with or without motion" {
  set_time_limit(120s)
  shouter = Shouter.all[each(0..5)]
  attempts = Day(1974).attempts.filter(attempt => attempt.shouter == shouter)
  tab = open_paper(1974)

  var rng = random.new(Int(shouter))
  for (widest, tallest) in [(420, 900), (900, 320), (2000, 1100)] {
    attempt = attempts[rng.below(40)]
    tab.set_reduced_motion(rng.chance(0.3))

    // The keys hold on to the row, which the pointer mightn't reach once the window is short.
    tab.resize(1280, 1200)
    point_at_dot(tab, attempt.number - 1, 20)
    tab.press_in(css("#chart"), "right")
    window_width = rng.between(360, widest)
    tab.resize(window_width, rng.between(260, tallest))
    tab.press("enter")
    wait(3s)
    check_readable(tab, tab.texts(css(".balloon"))[0])

    shout = attempt.shouted_at().round_up(50)
    for time in [first_frame(attempt), shout - 50, shout, shout + 750, shout + 1500, shout + 2400] {
      // In a short window, the slider has to be scrolled to.
      tab.type("Moment", "{time}")
      tab.scroll_by(css("dialog"), 0.0, -1000.0)
      check_readable(tab, if time < shout { "Back a bit…" } else { shouter.cry })
    }

    tab.press("escape")
  }
}

test "a rerun's switch leaves room for the shouter's words, even in a short window" {
  set_time_limit(120s)
  tab = open_committee(["Move the vans"])
  for (window_width, window_height) in [(360, 260), (640, 280), (844, 260), (1280, 260)] {
    tab.resize(window_width, window_height)
    tab.press_in(css("#chart"), "right")
    tab.press("enter")
    wait(3s)
    check_readable(tab, "Back a bit…")
    tab.press("escape")
  }
}
