import test_tabs { BrowserTab, css, open_tab, wait }
import ./attempt { Attempt }
import ./day { Day }
import ./playing { open_paper, remarks_on_latecomers, send_coupon }
import ./printout { drawn_spot, numbers_at, numbers_in, printed_rows, printed_stripes }

with test_tabs

// Does what the caption says, using only what's printed.
fn read_off_the_dawdler(tab: BrowserTab) -> List<Text> {
  tab.click("Who was shouting")
  var stripes = printed_stripes(tab)
  stripes.retain((_, blocks) => blocks.size == 5)
  stripes.keys()
}

test "the dawdler can be read off the chart, this year and next" {
  set_time_limit(120s)
  tab = open_tab("/")
  expect read_off_the_dawdler(tab) == ["21"]
  send_coupon(tab, "21")
  expect tab.texts(css("h1")) == ["It was Una Doyle"]
  expect tab.is_visible("Una Doyle, bib 21, starts a streak in all 200 rows. You win the melon.")

  tab.click("Read next year’s paper")
  expect tab.is_visible("Carnival Monday, 1975") and tab.is_visible("Back a bit, dragon")
  expect tab.count(css(".bib, .accused")) == 0
  [next] = read_off_the_dawdler(tab) else panic("the chart should point at one carrier")
  expect next != "21"
  send_coupon(tab, next)
  expect tab.is_visible("Stop press")
}

test "a wrong name gets a correction, red dots and an alibi" {
  attempts = Day(1974).attempts
  places = attempts.map(attempt => attempt.line_up.find(16) else panic("missing"))
  var times_late = 0
  for i, place in places {
    if place > 0 and attempts[i].delays[place] >= 900 { times_late += 1 }
  }

  tab = open_tab("/")
  send_coupon(tab, " PAM ")
  expect times_late > 10
  expect tab.has_text(
    css(".verdict"),
    "Pam Entwistle, now marked in red, starts a streak in {times_late} of the 200 rows.",
  )
  for i, place in places {
    expect tab.attribute(css(".accused :nth-child({i + 1})"), "cx") == "{place * 18 + 9}"
  }

  tab.click("Watch Pam’s alibi")
  expect tab.texts(css("dialog h2")) == ["Attempt 7"]
  tab.set_frame_rate(4)
  wait(3s)
  tag = numbers_in(tab.attribute(css(".balloon", text: "Pam"), "transform") else "")
  expect tag[..2] == drawn_spot(tab, places[6])[..2]
}

test "a second wrong name takes over the correction and the red dots" {
  tab = open_tab("/")
  for who in ["16", "5"] { send_coupon(tab, who) }
  expect tab.texts(css(".verdict")) == [
    "Enid Okafor, now marked in red, starts a streak in 1 of the 200 rows. "
      + "The Bugle apologises, and has sent round some fruit.",
  ]
  expect tab.count(css(".accused circle")) == 200
  for i, attempt in Day(1974).attempts {
    expect tab.attribute(css(".accused :nth-child({i + 1})"), "cx")
      == "{attempt.place_of(5) * 18 + 9}"
  }
}

test "a correction suggests asking who was shouting, until the rows are sorted that way" {
  tab = open_tab("/")
  for who in ["16", "5"] { send_coupon(tab, who) }
  expect tab.is_visible("A source suggests asking who was shouting.")
  tab.click("Who was shouting")
  expect tab.is_visible("Correction")
  expect not tab.is_visible("A source suggests asking who was shouting.")
}

test "each year's dawdler has their own confession" {
  set_time_limit(120s)
  tab = open_tab("/")
  for (who, confession) in [
    ("Una", "“Pass it on? I thought it was in confidence.”"),
    ("Jan", "“Sorry, what? Oh! STOP!”"),
    ("Len", "“I was brought up not to interrupt.”"),
  ] {
    send_coupon(tab, who)
    expect tab.texts(css(".mugshot p")) == [confession]
    tab.click("Read next year’s paper")
  }
}

test "the red dots stay on their rows when those are sorted" {
  set_time_limit(120s)
  tab = open_tab("/")
  send_coupon(tab, "16")
  tab.click("Who was shouting")
  for row in printed_rows(tab) {
    expect numbers_at(tab, ".accused :nth-child({row.index + 1})", "style")[..2] == [row.x, row.y]
  }
}

test "accusing somebody twice costs only one apology" {
  tab = open_tab("/")
  for who in ["1", "2", "Ada Plumb", "doyle"] { send_coupon(tab, who) }
  expect tab.has_text(css(".verdict"), "less the cost of 2 apologies.")
}

test "a blank, unknown or vague entry accuses nobody" {
  set_time_limit(120s)
  tab = open_tab("/")
  send_coupon(tab, each("", "41", "Zebedee", "an", "pa", "21. Pam Entwistle", "bib 41"))
  expect tab.count(css(".objection")) == 1 and tab.count(css(".verdict")) == 0
}

test "a name can be picked from the list, and then sent" {
  tab = open_tab("/")
  tab.type("Bib number or name", "gi")
  tab.click("7. Gita Rao")
  expect tab.count(css(".verdict")) == 0
  tab.press_in("Bib number or name", "enter")
  expect tab.has_text(css(".verdict"), "Gita Rao")
}

test "Len can be accused by the name that the quotes give him" {
  tab = open_tab("/")
  send_coupon(tab, "Len")
  expect tab.count(css(".objection")) == 0 and tab.has_text(css(".verdict"), "Len Gudgeon")
}

test "Pam's alibi is attempt 7, however the rows are sorted" {
  set_time_limit(120s)
  tab = open_tab("/")
  tab.click(each("Running order", "Gap length", "Speed", "Who was shouting"))
  send_coupon(tab, "16")
  expect tab.has_text(css(".verdict"), "starts a streak in 29 of the 200 rows.")
  tab.click("Watch Pam’s alibi")
  expect tab.texts(css("dialog h2")) == ["Attempt 7"]
}

// Counts the streaks from the delays, and not the dots. Lateness at the very tail starts none.
fn is_discreet_alibi(attempt: Attempt, bib: Bib) -> Bool {
  attempt.delays[1..].count(delay => delay >= 900) >= 3
    and attempt.squashes()[attempt.place_of(bib)] <= 500_000
}

test "everybody's alibi is the first attempt with three latecomers that leaves them standing" {
  set_time_limit(480s)
  attempts = Day(1974).attempts
  tab = open_tab("/")
  for bib in 1..=40 {
    if bib == 21 { continue }
    first = attempts.first_where(attempt => is_discreet_alibi(attempt, bib)) else panic("missing")
    send_coupon(tab, "{bib}")
    tab.click("Watch {first_name_of(bib)}’s alibi")
    expect tab.texts(css("dialog h2")) == ["Attempt {first.number}"]
    tab.press("escape")
  }
}

test "the commentary on Pam's alibi names none of its three latecomers" {
  tab = open_tab("/")
  send_coupon(tab, "16")
  tab.click("Watch Pam’s alibi")
  expect remarks_on_latecomers(tab, Day(1974).attempts[6])
    == List.filled(3, "Somebody has stopped, and is keeping it quiet.")
}

test "Una can be accused in each of the ways that the paper prints her" {
  set_time_limit(120s)
  tab = open_tab("/")
  send_coupon(tab, each("21. Una Doyle", "una doyle, bib 21", "Bib 21"))
  expect tab.texts(css("h1")) == ["It was Una Doyle"]
}

fn check_prompt(tab: BrowserTab, window_width: Int) {
  tab.resize(window_width, 900)
  expect tab.is_visible(css(".coupon label", text: "Bib number or name"))
  expect not tab.overflows_horizontally(css(".coupon, .coupon label"))

  // A placeholder can't wrap, so a narrow field would cut it.
  expect tab.attribute(css(".coupon input"), "placeholder") is none
}

test "at a desk, the coupon's prompt is whole" { check_prompt(open_tab("/"), 1280) }

test "the coupon's prompt is whole at any width" {
  set_time_limit(120s)
  tab = open_tab("/")
  for window_width in 320..1600 by 35 { check_prompt(tab, window_width) }
}

test "the dawdler can be read off the chart in 1982, when last year's has had to move" {
  set_time_limit(120s)
  expect read_off_the_dawdler(open_paper(1982)) == ["27"]
}

test "in 1975 Una gets an apology and an alibi, and it was Jan" {
  tab = open_paper(1975)
  send_coupon(tab, "21")
  expect tab.texts(css(".verdict")) == [
    "Una Doyle, now marked in red, starts a streak in 160 of the 200 rows. "
      + "The Bugle apologises, and has sent round some fruit.",
  ]
  expect tab.count(css(".committee")) == 0
  tab.click("Watch Una’s alibi")
  expect tab.texts(css("dialog h2")) == ["Attempt 20"]
  tab.press("escape")
  send_coupon(tab, "10")
  expect tab.texts(css("h1")) == ["It was Jan Kowalski"]
}

test "in 1976 Una has reformed, and Jan starts no streak at the tail of Brown Owl's line-up" {
  set_time_limit(120s)
  tab = open_paper(1976)
  expect tab.texts(css(".story b")) == ["2,387 flattenings", "148 times"]
  for (who, streaks) in [("Una", 1), ("Jan", 120)] {
    send_coupon(tab, who)
    expect tab.has_text(css(".verdict"), "starts a streak in {streaks} of the 200 rows.")
  }

  tab.click("Who was shouting")
  expect tab.texts(css(".bib"))[80] == "10"
  send_coupon(tab, "38")
  expect tab.texts(css("h1")) == ["It was Len Gudgeon"]
}

test "in 1984 Horace has moved, and Jan's stripe has an edge in the Major's block" {
  set_time_limit(120s)
  tab = open_paper(1984)
  expect read_off_the_dawdler(tab) == ["10"]
  bibs = tab.texts(css(".bib"))[120..160]
  expect tab.texts(css(".shouter"))[3] == "The Major"
  expect [bibs[15], bibs[18], bibs[20]] == ["8", "30", "10"]

  // A dot that's only just flattened has a radius of 4.04.
  expect printed_rows(tab)[120..160].count(row => row.radii[19] <= 4.04) == 31
  expect tab.texts(css(".story b")) == ["2,461 flattenings", "149 times"]
}

test "in 1984 Horace starts 160 streaks, and his alibi is one of the Vicar's attempts" {
  set_time_limit(120s)
  tab = open_paper(1984)
  send_coupon(tab, "8")
  expect tab.has_text(
    css(".verdict"),
    "Horace Munn, now marked in red, starts a streak in 160 of the 200 rows.",
  )
  tab.click("Watch Horace’s alibi")
  expect tab.texts(css("dialog h2")) == ["Attempt 96"]
  expect tab.has_text(css("dialog header p"), "the Vicar shouting")
}
