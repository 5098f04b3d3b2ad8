// A click in the side panel, while an entry is still in its field.
import test_tabs { css, open_tab, wait }
import ./acting { headlines, saved_plan }

with test_tabs

test "one click on Suggest a fix takes the rainfall that was typed, and suggests for that storm" {
  tab = open_tab("/")
  tab.type("Rainfall", "120")
  tab.click("Suggest a fix")
  wait(1s)
  expect saved_plan(tab).settings.rainfall == 120 and headlines(tab).size > 2
  expect tab.texts(css(".offer .letter")) == ["A", "B", "C"]
}

test "one click on Close takes the capacity that was typed, and closes the details" {
  tab = open_tab("/")
  tab.press_in("Kitchen", "enter")
  tab.type("Gutter capacity", "1.6")
  tab.click("Close")
  expect tab.is_visible("Every gutter")
  tab.press_in("Kitchen", "enter")
  expect tab.value("Gutter capacity") == "1.60"
}
