import test_tabs { css, open_tab }

with test_tabs

test "the first screen draws three chairs, four stations and their routes" {
  tab = open_tab("/")
  expect tab.texts(css(".chair-number")) == ["1", "2", "3"]
  expect tab.count(css(".furniture .front")) == 4
  expect tab.count(css(".lane.used")) == 9 and tab.count(css(".lane.clean")) == 6
  expect tab.count(css(".lane.visitors")) == 6
}
