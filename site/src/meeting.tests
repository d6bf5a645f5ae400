import test_tabs { BrowserTab, css, open_tab, wait }
import ./playing { open_committee, open_paper, send_coupon }
import ./printout { printed_stripes }

with test_tabs

fn figures(tab: BrowserTab) -> List<Text> { tab.texts(css(".minutes b")) }

fn has_rosette(tab: BrowserTab) -> Bool {
  is_awarded = tab.is_visible(css(".rosette"))
  expect tab.is_visible("The treasurer thinks we could do better") != is_awarded
  is_awarded
}

test "the committee sits once the dawdler is named, and never before" {
  tab = open_tab("/")
  expect tab.count(css(".committee")) == 0
  send_coupon(tab, "16")
  expect tab.count(css(".committee")) == 0
  send_coupon(tab, "21")
  expect tab.texts(css(".committee .motion b")) == [
    "Dawdler to the front",
    "Elocution lessons",
    "Strong tea",
    "Band to the pub",
    "Speed limit",
    "Move the vans",
  ]
  expect tab.texts(css(".price")) == ["£2", "£6", "£5", "£4", "£3", "£3"]
  expect figures(tab) == ["£10 left", "2,082 flattenings", "144 dents"] and not has_rosette(tab)
}

test "the minutes set the rerun's figures against the real day's" {
  expect open_committee(["Speed limit", "Move the vans"]).texts(css(".minutes p"))[..3]
    == ["£4 left", "1,117 flattenings against 2,082 on the day", "47 dents against 144 on the day"]
}

test "a motion that's too dear says by how much, and can't be ticked by mouse or keys" {
  tab = open_committee(["Elocution lessons"])
  expect tab.texts(css(".shortfall")) == ["£1 short"]
  expect tab.has_text(css(".motion:nth-child(3)"), "£1 short") and tab.is_disabled("Strong tea")
  (list, box) = (tab.bounding_box(css(".motions")), tab.bounding_box("Strong tea"))
  tab.point_at(css(".motions"), box.x - list.x + 5.0, box.y - list.y + 5.0)
  tab.pointer_down()
  tab.pointer_up()
  expect figures(tab) == ["£4 left", "1,283 flattenings", "144 dents"]

  tab.press_in("Elocution lessons", "tab")
  tab.press("space")
  expect tab.is_checked("Band to the pub") and not tab.is_checked("Strong tea")
  expect figures(tab) == ["£0 left", "995 flattenings", "144 dents"]
  expect tab.texts(css(".shortfall")) == ["£2 short", "£5 short", "£3 short", "£3 short"]
  tab.press("space")
  expect figures(tab) == ["£4 left", "1,283 flattenings", "144 dents"]
}

test "the best choice wins the rosette, and loses it with any of its motions" {
  tab = open_committee(["Dawdler to the front", "Strong tea", "Speed limit"])
  expect figures(tab)[..2] == ["£0 left", "583 flattenings"] and not has_rosette(tab)
  tab.click("Speed limit")
  tab.click("Move the vans")
  for motion in ["Dawdler to the front", "Strong tea", "Move the vans"] {
    expect figures(tab) == ["£0 left", "268 flattenings", "49 dents"] and has_rosette(tab)
    tab.click(motion)
    expect not has_rosette(tab)
    tab.click(motion)
  }
}

test "next year has its own committee, with a fresh fund and new prices" {
  tab = open_committee(["Dawdler to the front", "Move the vans"])
  tab.click("Read next year’s paper")
  expect tab.count(css(".committee")) == 0 and tab.texts(css(".story b"))[0] == "2,260 flattenings"
  send_coupon(tab, "21")
  expect tab.count(css(".committee")) == 0
  send_coupon(tab, "Jan Kowalski")
  expect tab.texts(css(".price")) == ["£6", "£5", "£4", "£3", "£3", "£2"]
  expect figures(tab)[..2] == ["£10 left", "2,260 flattenings"]
  expect Motion.all.all(motion => not tab.is_checked(motion.label))
  tab.click("Elocution lessons")
  tab.click("Strong tea")
  expect figures(tab) == ["£1 left", "420 flattenings", "150 dents"] and has_rosette(tab)
}

test "in 1975 the dawdler's motions are for Jan alone, and it takes tea to cure Una" {
  set_time_limit(120s)
  tab = open_paper(1975)
  send_coupon(tab, "Jan")
  tab.click("Who was shouting")
  tab.click("Dawdler to the front")
  expect figures(tab)[1] == "1,664 flattenings"
  expect tab.texts(css(".bib")).chunks(40).map(bibs => bibs[39]) == List.filled(5, "10")
  tab.click("Dawdler to the front")

  tab.click("Elocution lessons")
  expect figures(tab)[1] == "1,462 flattenings" and printed_stripes(tab).get("21") == [0, 2, 3, 4]
  tab.click("Elocution lessons")
  tab.click("Strong tea")
  expect figures(tab)[1] == "1,229 flattenings" and printed_stripes(tab).keys() == ["10"]
  tab.click("Elocution lessons")
  expect tab.texts(css(".minutes p"))[1] == "420 flattenings against 2,260 on the day"
  expect has_rosette(tab)
}

test "in 1984 the prices have moved four lines, and elocution, tea and the vans win the rosette" {
  set_time_limit(120s)
  tab = open_paper(1984)
  for who in ["8", "10"] { send_coupon(tab, who) }
  expect tab.texts(css(".price")) == ["£3", "£3", "£2", "£6", "£5", "£4"]
  for motion in ["Elocution lessons", "Strong tea", "Move the vans"] { tab.click(motion) }
  expect tab.texts(css(".minutes p"))[..3]
    == ["£1 left", "87 flattenings against 2,461 on the day", "46 dents against 149 on the day"]
  expect has_rosette(tab)
}

test "at 1280 by 900, the motions, the minutes and the whole chart can be in view together" {
  tab = open_committee(["Dawdler to the front", "Strong tea", "Move the vans"])
  tab.resize(1280, 900)
  for order in ["Gap length", "Who was shouting"] {
    tab.click(order)
    wait(100ms)
    boxes = tab.bounding_boxes(css(".motions, .minutes, #chart"))
    expect boxes.size == 3 and boxes.all(a => boxes.all(b => a.y + a.height - b.y <= 900.0))
  }
}

test "clicking about at random in a rerun breaks nothing" {
  set_time_limit(120s)
  open_committee(["Dawdler to the front"]).run_random_steps(40)
}
