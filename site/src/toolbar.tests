import test_tabs { BrowserTab, css, open_tab }
import ./acting { click_at, drag, hold, loads, open_plan, saved_plan }
import ./rules/plan { Face, Plan }
import ./rules/samples { downspout, fitted, lean_to, plan_of }

with test_tabs

test "she draws a house with a lean-to, and the upper roof spills onto it" {
  tab = open_plan(Plan.empty())
  tab.click("Hip roof")
  hold(tab, (200.0, 100.0), (1000.0, 700.0))
  expect tab.texts(css(".dimensions")) == ["8.0 m × 6.0 m"]
  tab.pointer_up()

  // The lean-to is begun a little way from the wall, and snaps to it.
  tab.click("Lean-to")
  drag(tab, (400.0, 709.0), (800.0, 1000.0))
  tab.click("Downspout")
  click_at(tab, 500.0, 1010.0)

  // It has its own 12 m², and 11 m² that pour over the edge of a gutter with no downspout.
  expect loads(tab) == "0.48"

  // The hip roof's 48 m² shed a liter a second. The lean-to's gutter holds 0.90 from the right of
  // its downspout, and 3 m² come from the left.
  tab.click("Downspout")
  click_at(tab, 700.0, 690.0)
  expect loads(tab) == "0.96 1.00"
}

test "a tool that can't add anything says why, and stays chosen" {
  tab = open_plan(Plan.empty())
  tab.click("Door")
  click_at(tab, 500.0, 500.0)
  expect tab.is_visible("Draw a roof first.")
  tab.click("Gable roof")
  drag(tab, (200.0, 100.0), (1000.0, 130.0))
  expect tab.is_visible("Each face of a roof has to be from 0.5 to 40 m across.")
  expect tab.attribute("Gable roof", "aria-pressed") == "true" and tab.is_disabled("Undo")
  tab.press("escape")
  expect tab.attribute("Select", "aria-pressed") == "true"
}

test "a downspout isn't hung on top of another" {
  tab = open_tab("/")
  tab.click("Downspout")
  click_at(tab, 40.0, 700.0)
  expect tab.count(css("#plot .spout")) == 6 and tab.is_disabled("Undo")
}

test "a roof and its downspout can be added with the keyboard alone" {
  tab = open_plan(Plan.empty())
  for key in ["l", "enter"] { tab.press_in("Roof plan", key) }
  for key in ["d", "enter"] { tab.press_in("Roof 1", key) }
  expect loads(tab) == "0.25"
}

test "a path can be drawn, and resized by its corner" {
  tab = open_plan(Plan.empty())
  tab.click("Path")
  drag(tab, (200.0, 100.0), (400.0, 700.0))
  drag(tab, (400.0, 700.0), (500.0, 600.0))
  expect saved_plan(tab).pavings.map(it => (it.left, it.top, it.right, it.bottom))
    == [(200, 100, 500, 600)]
}

test "a path's corner can be dragged away and back" {
  tab = open_plan(Plan.empty())
  tab.click("Path")
  drag(tab, (200.0, 100.0), (400.0, 700.0))
  hold(tab, (400.0, 700.0), (500.0, 600.0))
  tab.point_at("Roof plan", 403.0, 703.0)
  tab.pointer_up()
  expect saved_plan(tab).pavings.map(it => (it.right, it.bottom)) == [(400, 700)]
}

// A bungalow with an upper floor whose front is flush with its own.
const low_roof = lean_to(1, 0, 0, 1200, 400, 250)
const high_roof = lean_to(2, 300, 0, 600, 400, 500)

fn fixture_counts(tab: BrowserTab) -> List<Int> {
  saved_plan(tab).faces.map(face => face.fixtures.size)
}

test "where two eaves are in line, a click is for the one on top" {
  tab = open_plan(plan_of([low_roof, high_roof]))
  tab.click("Downspout")
  click_at(tab, 500.0, 0.0)
  expect fixture_counts(tab) == [0, 1]
}

test "where two eaves are in line, Enter is for the selected one" {
  (name, counts) = each(("Face 1", [1, 0]), ("Face 2", [0, 1]))
  tab = open_plan(plan_of([low_roof, high_roof]))
  for key in ["enter", "d", "enter"] { tab.press_in(name, key) }
  expect fixture_counts(tab) == counts
}

test "where two eaves are in line, a dragged downspout stays on its own" {
  level = Face { ..fitted(high_roof, [downspout(3, 100)]), height: 250 }
  tab = open_plan(plan_of([low_roof, level]))
  drag(tab, (400.0, 0.0), (600.0, 0.0))
  expect saved_plan(tab).faces[1].fixtures == [downspout(3, 300)]
}
