import json
import test_tabs { css, open_blank_tab, open_tab }
import ./acting { first_loads, headlines, loads, open_plan, saved_plan }
import ./rules/examples { Example }
import ./rules/samples { lean_to, plan_of }

with test_tabs

test "starting again can be undone" {
  tab = open_tab("/")
  tab.click("File")
  tab.click("New: Empty plot")
  expect tab.is_visible("Draw a roof, and the rain will find it.")
  tab.click("Undo")
  expect loads(tab) == first_loads
}

const own_plan = plan_of([lean_to(1, 0, 0, 1000, 400, 250)])

test "looking at an example doesn't cost her her own plan" {
  tab = open_plan(own_plan)
  tab.click("File")
  tab.click("New: Bungalow with a valley")
  tab.reload()
  expect saved_plan(tab) == own_plan
}

test "her own plan is replaced just when she agrees" {
  set_time_limit(120s)
  (example, is_file, agrees) = (each(Example.all), each(false, true), each(false, true))
  tab = open_plan(own_plan)
  if is_file {
    tab.add_file("plan.json", "application/json", json.encode(example.plan()).bytes)
    tab.type("Plan file", "plan.json")
  } else {
    tab.click("File")
    tab.click("New: {example.label}")
  }

  expect saved_plan(tab) == own_plan
  tab.click(if agrees { "Replace it" } else { "Keep it" })
  expect saved_plan(tab) == if agrees { example.plan() } else { own_plan }
  if agrees { tab.click("Undo") }
  expect saved_plan(tab) == own_plan
}

test "a plan is saved as a file, and a file is opened" {
  tab = open_tab("/")
  tab.click("File")
  tab.click("Save as a file")
  expect tab.downloads().map(file => file.text()) == [json.encode(Example.wet_corner.plan())]

  tab.add_file("bungalow.json", "application/json", json.encode(Example.bungalow.plan()).bytes)
  tab.type("Plan file", "bungalow.json")
  expect headlines(tab).has("D3 passes in front of a door")
}

test "a file that isn't a plan changes nothing" {
  tab = open_tab("/")
  tab.add_file("notes.json", "application/json", `{"faces": 3}`.bytes)
  tab.type("Plan file", "notes.json")
  expect tab.is_visible("That file isn’t a gutter plan, so nothing has changed.")
  expect loads(tab) == first_loads and tab.is_disabled("Undo")
}

test "a saved plan that's damaged is reported" {
  tab = open_blank_tab()
  tab.store(:local, "gutter-plan", "\{")
  tab.visit("/")
  expect tab.is_visible("The plan in this browser couldn’t be read, so this is the example.")
}

test "the plan can still be worked on when the browser won't save it" {
  tab = open_tab("/")
  tab.set_storage_full(true)
  tab.press_in("Downspout D6", "enter")
  tab.press("delete")
  expect tab.count(css("#plot .spout")) == 5 and tab.is_visible(css("[role=alert]"))
}

test "a file that has the highest id can still be added to" {
  tab = open_tab("/")
  plan = plan_of([lean_to(1_000_000_000, 0, 0, 1000, 400, 250)])
  tab.add_file("shed.json", "application/json", json.encode(plan).bytes)
  tab.type("Plan file", "shed.json")
  for key in ["enter", "d", "enter"] { tab.press_in("Face 1000000000", key) }
  expect loads(tab) == "0.40"
}
