import test_tabs { css, open_tab }

with test_tabs

test "the first garden is full of brambles" {
  tab = open_tab("/")
  expect tab.count(css(".crop-bramble")) == 16
}
