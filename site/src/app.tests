import test_tabs { css, open_tab }

with test_tabs

test "the front page has a headline and a row for each attempt" {
  tab = open_tab("/")
  expect tab.texts(css("h1")) == ["Back a bit, dragon"]
  expect tab.count(css(".dots path")) == 200
}
