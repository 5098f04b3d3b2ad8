import test_tabs { BrowserTab, css, open_tab, wait }
import ./acting { enter, first_loads, headlines, hold, loads, open_plan }
import ./rules/samples { fitted, lean_to, plan_of, window }

with test_tabs

fn offers(tab: BrowserTab) -> List<Text> {
  wait(1s)
  tab.texts(css(".offer strong, .offer small"))
}

test "two suggestions mend the example, as they say, and can be undone" {
  tab = open_tab("/")
  tab.click("Suggest a fix")
  expect offers(tab)[1] == "Stops the overflow. Left to mend: D5 soaks Drive."
  expect tab.texts(css(".ghost-spout")) == ["A", "B", "C"]
  tab.click("Use suggestion A")
  expect headlines(tab) == ["D5 soaks Drive"]

  expect offers(tab)[1] == "Leaves no problems."
  tab.click("Use suggestion A")
  expect tab.is_visible("No problems at 75 mm/h") and tab.count(css(".ghost-spout")) == 0

  tab.click("Undo")
  tab.click("Undo")
  expect loads(tab) == first_loads and tab.is_visible("Suggest a fix")
}

test "a suggestion is withdrawn as soon as the plan changes" {
  tab = open_tab("/")
  tab.click("Suggest a fix")
  expect not offers(tab).is_empty()
  hold(tab, (1380.0, 100.0), (1380.0, 200.0))
  expect offers(tab).is_empty()
  tab.pointer_up()
  expect not offers(tab).is_empty()
}

test "a suggestion goes in the gap between two windows, and there's none once that's closed" {
  wall = fitted(lean_to(1, 0, 0, 1000, 300, 250), [window(2, 200, 400), window(3, 720, 560)])
  tab = open_plan(plan_of([wall]))
  tab.click("Suggest a fix")
  expect offers(tab)
    == ["Add one on Face 1, 4.2 m from the left", "Stops the overflow. Leaves no problems."]
  expect (tab.attribute(css(".ghost-spout"), "transform") else "").starts_with("translate(420 0)")

  tab.press_in("Window on Face 1, at 2.0 m", "enter")
  enter(tab, "Width", "4.2")
  expect offers(tab).is_empty() and tab.has_text(css(".offers"), "No single downspout helps.")
}
