import test_tabs { BrowserTab, css, open_tab, wait }
import ./day { Day }
import ./playing { click_row, open_paper, point_at_dot }
import ./printout {
  check_last_frame, dot_position, drawn_spot, numbers_at, numbers_in, printed_row,
}
import ./stall { Fruit }

with test_tabs

fn open_replay(index: Int) -> BrowserTab {
  tab = open_paper(1974)
  click_row(tab, index)
  tab
}

fn strip_tail(tab: BrowserTab) -> (F64, F64) {
  tail = ".strip circle:first-of-type"
  (numbers_at(tab, tail, "cx")[0], numbers_at(tab, tail, "cy")[0])
}

test "a row peels from where it was printed, lands in the street, and grows a head and a tail" {
  tab = open_replay(60)
  wait(600ms)
  chart = tab.bounding_box(css("#chart"))
  (x, y) = dot_position(tab, 60, 0)
  expect strip_tail(tab).0.is_near(chart.x + x, 1.0) and strip_tail(tab).1.is_near(chart.y + y, 1.0)
  expect tab.count(css(".dots .peeled:nth-child(61)")) == 1
  expect tab.count(css(".head[transform$='scale(0)']")) == 1

  wait(1400ms)
  dot = tab.bounding_box(css(".carriers > :first-child .dot"))
  expect strip_tail(tab).0.is_near(dot.x + dot.width / 2.0, 1.0)
  expect strip_tail(tab).1.is_near(dot.y + dot.height / 2.0, 1.0)

  wait(1s)
  expect tab.count(css(".strip")) == 0
  expect tab.bounding_box(css(".head")).width > 40.0 and tab.bounding_box(css(".tail")).width > 30.0
  tab.press("escape")
  expect tab.count(css(".peeled")) == 0
}

test "with reduced motion, nothing flies and the camera keeps still" {
  tab = open_tab("/")
  tab.set_reduced_motion(true)
  tab.set_frame_rate(4)
  click_row(tab, 0)
  view_box = tab.attribute(css("#street"), "viewBox")
  wait(1s)
  expect tab.count(css(".strip")) == 0
  wait(5s)
  expect tab.attribute(css("#street"), "viewBox") == view_box
}

test "a replay ends with the dots that its row has in the chart" {
  set_time_limit(120s)
  tab = open_paper(1974)
  tab.click("Speed")
  printed = printed_row(tab, 41)
  click_row(tab, 41)
  expect tab.texts(css("dialog h2")) == ["Attempt 42"]
  wait(25s)
  expect tab.is_visible("The dragon has stopped.")
  check_last_frame(tab, Day(1974).attempts[41], printed)
  tab.click("Again")
  expect tab.is_visible("All is going well.") and tab.is_visible("Pause")
}

test "the slider pauses the film at the simulated moment, with the dragon in one piece" {
  tab = open_replay(30)
  wait(3s)
  tab.type("Moment", "9000")
  wait(2s)
  expect tab.is_visible("Play")
  spots = List.filled_by(40, place => drawn_spot(tab, place))
  expect spots.map(spot => spot[0])
    == Day(1974).attempts[30].at(9000).map(carrier => F64(carrier.position / 10_000))
  for i in 1..40 {
    expect (spots[i][0] - spots[i - 1][0]).hypot(spots[i][1] - spots[i - 1][1]) <= 115.0
  }

  expect tab.count(css(".dragon > .pleat")) == 39

  // Each pleat's two ends are centred on the carriers that it joins.
  for i in 1..40 {
    corners = numbers_at(tab, ".dragon > path:nth-of-type({i})", "d")
    for axis in [0, 1] {
      expect ((corners[axis] + corners[6 + axis]) / 2.0).is_near(spots[i - 1][axis], 0.2)
      expect ((corners[2 + axis] + corners[4 + axis]) / 2.0).is_near(spots[i][axis], 0.2)
    }
  }
}

// Attempt 1 only just dents the van, and attempt 23 piles up against it.
test "the head and the tail are drawn on the end carriers, from the first frame to the last" {
  set_time_limit(120s)
  index = each(0, 22)
  attempt = Day(1974).attempts[index]
  tab = open_replay(index)
  wait(3s)
  for time in first_frame(attempt)..=last_frame(attempt) by 750 {
    tab.type("Moment", "{time}")
    for (part, carrier) in [(".tail", ":first-child"), (".head", ":last-child")] {
      held = numbers_at(tab, ".carriers > {carrier}", "transform")
      expect numbers_at(tab, part, "transform")[..3] == held
      expect tab.bounding_box(css(part))
        .overlaps(tab.bounding_box(css(".carriers > {carrier} .white")))
    }

    // The tail is 2 m long, or else reaches just to the rear van's bumper.
    tail = numbers_at(tab, ".tail", "transform")
    expect (tail[3] * 200.0).is_near(min(tail[0], 200.0), 0.001)
  }
}

test "the vans are as far apart as the heading says, and the fruit spills as reported" {
  set_time_limit(120s)
  tab = open_replay(22)
  gap = numbers_in(tab.texts(css("dialog header p"))[0])[0]
  van = numbers_at(tab, "#front-van", "transform")[0]
  expect van == (gap * 100.0).round()
  expect tab.count(css(".crate.upset, .crunch")) == 0
  wait(25s)
  expect tab.is_visible("Dented") and tab.count(css(".crunch")) == 1
  expect tab.is_visible("{tab.count(css(".crate.upset"))} crates")
  tab.click("Again")
  expect tab.count(css(".crate.upset")) == 0
}

test "a van that's reported as tickled is never crunched" {
  tab = open_replay(104)
  wait(3s)
  tab.type("Moment", "{last_frame(Day(1974).attempts[104])}")
  expect tab.is_visible("Tickled") and tab.count(css(".crunch")) == 0
}

test "the fruit in a row's quotes is the fruit that its replay spills" {
  set_time_limit(120s)
  tab = open_paper(1974)
  var said = ""
  for place in 0..40 {
    point_at_dot(tab, 22, place)
    said.add(tab.texts(css("#interview blockquote"))[0])
  }

  click_row(tab, 22)
  wait(25s)
  spilt = Fruit.all.filter(fruit => tab.count(css(".crate.upset circle[fill='{fruit.color}']")) > 0)
  expect 2 <= spilt.size < Fruit.all.size
  expect Fruit.all.filter(fruit => said.contains(fruit.name)) == spilt
}

test "the balloons show the shout setting off, and sticking at the late carrier" {
  attempt = Day(1974).attempts[0]
  late = attempt.delays.find_where(delay => delay >= 900) else panic("nobody was late")
  tab = open_replay(0)
  wait(3s)
  expect tab.texts(css(".balloon")) == ["Back a bit…"]
  tab.type("Moment", "{attempt.shouted_at().round_up(50)}")
  expect tab.texts(css(".balloon")) == [attempt.shouter.cry, "Stop!"]
  tab.type("Moment", "{attempt.heard_at(late).round_up(50)}")
  expect tab.texts(css(".balloon")).last() == "Um…"
  expect tab.is_visible("Somebody has stopped, and is keeping it quiet.")
}

test "a replay that's paused and closed leaves nothing behind for the next" {
  tab = open_replay(3)
  wait(8s)
  tab.click("Pause")
  paused_at = tab.value("Moment")
  wait(1s)
  expect tab.value("Moment") == paused_at
  tab.click("Stick it back")
  expect tab.count(css("dialog")) == 0
  click_row(tab, 4)
  expect tab.is_visible("Attempt 5")
    and tab.is_visible("All is going well.")
    and tab.is_visible("Pause")
}
