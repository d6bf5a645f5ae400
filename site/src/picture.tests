import test_tabs { css, open_tab }
import ./playing { send_coupon }

with test_tabs

test "each order has its own caption" {
  tab = open_tab("/")
  for (order, title) in [
    ("Gap length", "The thin end."),
    ("Speed", "Downhill all the way."),
    ("Who was shouting", "Well, well."),
    ("Running order", "Our picture."),
  ] {
    tab.click(order)
    expect tab.texts(css("figcaption"))[0].starts_with(title)
  }
}

test "once the dawdler is named, the artist offers to redraw the day" {
  tab = open_tab("/")
  expect tab.count(css(".easel")) == 0
  send_coupon(tab, "21")
  expect tab.texts(css(".easel")) == ["Carry a motion, and our artist will redraw the day."]
}
