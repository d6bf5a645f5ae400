import test_tabs { css, open_tab }
import ./attempt { centimetre, reaction_time }
import ./day { Day }
import ./playing { click_row }
import ./samples { affordable_choices, reruns_of_1974, tidy }

// A box round the head, with its mane and flame, measured from its carrier.
const head_back = 50
const head_front = 300
const head_side = 135

// From the middle of the bay to the tip of a wing mirror.
const van_side = 125

fn check_head_misses_van(attempt: Attempt, reach: Int = head_front) {
  bumper = F64(attempt.gap / centimetre)
  for time in 0..attempt.duration() + 100 by 100 {
    head = Skeleton(attempt, time).head

    // Carriers only go backward, so from here on the van is out of reach.
    if F64(head.spot.x + head_front + head_side) < bumper { return }

    kerbward = Point { x: head.facing.y, y: -head.facing.x }
    for ahead in -head_back..=reach by 10 {
      edge = head.spot.point() + head.facing * F64(ahead) + kerbward * F64(head_side)
      expect edge.x < bumper or edge.y > F64(van_side)
    }
  }
}

test "the head misses the front van on its way in, all day" {
  for attempt in Day(each(1974..1979)).attempts { check_head_misses_van(attempt) }
}

test "the head misses the front van in every rerun that the committee can afford" {
  set_time_limit(120s)
  for choice in affordable_choices(1974) {
    for attempt in reruns_of_1974(choice.motions()) { check_head_misses_van(attempt) }
  }
}

test "the head misses the front van in any year" (year: Int, index: u8) {
  check_head_misses_van(Day(year).attempts[Int(index) % 200])
}

// The shouter only waits for the nose to clear. The flame needs another metre, which it gets while
// the shout is passed on, unless that's done far faster than on any day.
test "as far as its nose, the head misses the front van in any attempt" (attempt: Attempt) {
  check_head_misses_van(attempt, reach: 190)
}

test "the flame misses the front van whenever the crew takes time to react" (attempt: Attempt) {
  var human = attempt
  for edit delay in human.delays { delay = max(delay, reaction_time) }
  check_head_misses_van(human)
}

test "the flame misses the front van with the quickest crew, whoever at the front is late" {
  var attempt = Attempt {
    ..tidy(),
    gap: each(28_000_000, 36_000_000),
    speed: each(700, 1400),
    delays: [reaction_time; 40],
  }

  for place in 35..40 { attempt.delays[place] = each(reaction_time, 900, 2000) }
  check_head_misses_van(attempt)
}

test "the nose misses the front van when the front of the dragon buckles just behind it" {
  var attempt = Attempt {
    ..tidy(),
    shouter: each(:lollipop_man, :major),
    gap: 28_000_000,
    speed: 700,
    delays: [1; 40],
  }

  for place in 37..40 { attempt.delays[place] = 900 }
  check_head_misses_van(attempt, reach: 190)
}

test "the head and the front van are drawn within the boxes that are kept apart" with test_tabs {
  tab = open_tab("/")
  tab.set_reduced_motion(true)

  // In attempt 23 the head starts out level, beside the van.
  click_row(tab, 22)
  van = tab.bounding_box(css("#front-van"))
  head = tab.bounding_box(css(".head"))
  carrier = tab.bounding_box(css(".carriers > :last-child .white"))
  (x, y) = (carrier.x + carrier.width / 2.0, carrier.y + carrier.height / 2.0)
  scale = tab.bounding_box(css("#street")).width / 4640.0

  expect x - head.x <= F64(head_back) * scale
  expect 190.0 * scale < head.x + head.width - x <= F64(head_front) * scale
  expect y - head.y <= F64(head_side) * scale
  expect van.height / 2.0 <= F64(van_side) * scale
}
