import test_tabs { css, open_tab }
import ./acting { first_loads, loads }

with test_tabs

test "the first visit shows a house whose kitchen gutter overflows" {
  tab = open_tab("/")
  expect tab.count(css(".roof")) == 8
  expect tab.count(css(".piece.overflowing")) == 1
  expect loads(tab) == first_loads
}

test "both screens fit a phone" {
  tab = open_tab("/")
  tab.resize(360, 740)
  tab.press_in("Kitchen", "enter")
  expect not tab.overflows_horizontally(css("html"))
  tab.click("Job sheet")
  expect not tab.overflows_horizontally(css("html"))
}

test "nothing that's done at random breaks the page" {
  set_time_limit(120s)
  open_tab("/").run_random_steps(100)
}
