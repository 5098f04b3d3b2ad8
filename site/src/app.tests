import test_tabs { css, open_tab }
import ./acting { first_loads, loads }

with test_tabs

test "the first visit shows a house whose kitchen gutter overflows" {
  tab = open_tab("/")
  expect tab.count(css(".roof")) == 8
  expect tab.count(css(".piece.overflowing")) == 1
  expect loads(tab) == first_loads
}
