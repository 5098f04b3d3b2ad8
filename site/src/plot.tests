import test_tabs { BrowserTab, css }
import ./acting { click_at, drag, enter, loads, open_plan, saved_plan }
import ./rules/plan { Face }
import ./rules/samples { downspout, fitted, lean_to, plan_of, window }

with test_tabs

fn drawn(tab: BrowserTab, selector: Str, attribute: Str) -> Text {
  tab.attribute(css("#plot {selector}"), attribute) else ""
}

const roof = fitted(lean_to(9, 0, 0, 1000, 400, 250), [downspout(1, 100), downspout(2, 900)])

test "the roof's colors divide where its water does" {
  tab = open_plan(plan_of([roof]))
  drag(tab, (500.0, 0.0), (300.0, 0.0))
  expect loads(tab) == "0.12 0.28"
  expect drawn(tab, ".catchment.tint-1 + .tint-1", "points") == "100,0 300,0 300,-400 100,-400"
  expect drawn(tab, ".catchment.tint-1 + .tint-2", "points") == "300,0 900,0 900,-400 300,-400"
}

test "the current runs toward the downspout, and the spill starts where the gutter is full" {
  tab = open_plan(plan_of([Face { ..fitted(roof, [downspout(1, 900)]), capacity: 20 }]))
  expect drawn(tab, ".overflowing .current", "d") == "M0,0L900,0"
  expect drawn(tab, ".piece:not(.overflowing) .current", "d") == "M1000,0L900,0"
  expect drawn(tab, ".spill", "d").starts_with("M505.0,")
}

test "water from above is drawn across the lower roof to its gutter" {
  upper = fitted(lean_to(8, 0, -400, 1000, 400, 600), [downspout(3, 700)])
  tab = open_plan(plan_of([roof, upper]))
  expect drawn(tab, ".trail", "d") == "M705,-395L705,0"
  expect loads(tab) == "0.20 0.60 0.40"
}

test "a roof catches more when its ridge is pulled, or a valley is added" {
  tab = open_plan(plan_of([roof]))
  click_at(tab, 200.0, -200.0)
  drag(tab, (500.0, -400.0), (500.0, -460.0))
  expect loads(tab) == "0.23 0.23"

  // The valley's triangle is 10.58 m².
  tab.type("Right end", "Valley")
  expect loads(tab) == "0.23 0.34"
  enter(tab, "Eave length", "5")
  expect saved_plan(tab).fixtures().map(fixture => fixture.at) == [100, 490]
}

test "a drag still lands under the pointer after a zoom and a pan" {
  tab = open_plan(plan_of([roof]))
  tab.click("Zoom out")
  drag(tab, (500.0, 150.0), (400.0, 100.0))
  drag(tab, (100.0, 0.0), (250.0, 0.0))
  expect saved_plan(tab).fixtures().map(fixture => fixture.at) == [250, 900]
}

test "a window is drawn across its own width" {
  tab = open_plan(plan_of([fitted(roof, [window(1, 300, 120)])]))
  path = drawn(tab, ".opening .pane", "d")
  expect path.starts_with("M240.0,") and path.contains("L360.0,")
}
