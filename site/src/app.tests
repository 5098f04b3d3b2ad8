import test_tabs { css, open_tab }
import ./acting { bought, first_loads, headlines, loads, offers, rows }

with test_tabs

test "the first visit shows a house whose kitchen gutter overflows" {
  tab = open_tab("/")
  expect tab.count(css(".roof")) == 8
  expect tab.count(css(".piece.overflowing")) == 1
  expect loads(tab) == first_loads
}

test "the README's example runs as it's shown" {
  tab = open_tab("/")
  expect headlines(tab) == ["Kitchen overflows its gutter", "D5 soaks Drive"]
  expect tab.has_text(css(".findings"), "It gets 1.16 L/s and holds 0.90")

  tab.click("Suggest a fix")
  first = offers(tab)
  expect first.proposals[0] == "Move D2 to Main roof, north, 0.1 m from the left"
  expect first.outlooks[0] == "Stops the overflow. Left to mend: D5 soaks Drive."
  expect tab.texts(css(".ghost-spout")) == ["A", "B", "C"]

  tab.click("Use suggestion A")
  second = offers(tab)
  expect second.proposals[0] == "Pipe D5's water 0.8 m to the left"
  expect second.outlooks[0] == "Leaves no problems."

  tab.click("Use suggestion A")
  expect tab.is_visible("No problems at 75 mm/h")
  expect bought(tab, "Gutter", items: ["4.0 m lengths", "Brackets"]) == [
    "51.2 m of 0.90, 4.0 m lengths 14, Brackets 76",
    "2.3 m of 1.60, 4.0 m lengths 1, Brackets 5",
  ]
  expect bought(tab, "Pipe", items: ["2.5 m lengths"]) == ["19.2 m of 2.00, 2.5 m lengths 8"]

  tab.click("Job sheet")
  expect rows(tab, "Where the rain ends up", 4).last()
    == "All the roofs | 124.3 m² | 2.59 L/s | 2.59 L/s in all"
  brackets = rows(tab, "Brackets on Kitchen", 3)
  expect brackets[0] == "0.10 m | 0 mm | 2900 mm" and brackets.has("5.50 m | 17 mm | 2883 mm")
}

test "both screens fit a phone" {
  tab = open_tab("/")
  tab.resize(360, 740)
  tab.press_in("Kitchen", "enter")
  expect not tab.overflows_horizontally(css("html"))
  tab.click("Job sheet")
  expect not tab.overflows_horizontally(css("html"))
}

test "nothing that's done at random breaks the page" {
  set_time_limit(120s)
  open_tab("/").run_random_steps(100)
}
