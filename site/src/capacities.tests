// Gutters' capacities, from the field to the job sheet.
import test_tabs { BrowserTab, css }
import ./acting { bought, drag, enter, open_plan }
import ./rules/plan { Plan }
import ./rules/samples { t_spouts, t_wing, with_main, with_spouts }

with test_tabs

fn capacity_of(tab: BrowserTab, face: Str) -> Text {
  tab.press_in(face, "enter")
  tab.value("Gutter capacity")
}

fn enter_capacity(tab: BrowserTab, face: Str, capacity: Str) {
  tab.press_in(face, "enter")
  enter(tab, "Gutter capacity", capacity)
}

fn draw_wing(tab: BrowserTab, left: F64, right: F64) {
  tab.click("Gable roof")
  drag(tab, (left, 600.0), (right, 1250.0))
}

// This leaves room to draw wings.
fn open_zoomed_out(plan: Plan) -> BrowserTab {
  tab = open_plan(plan)
  for _ in 0..4 { tab.click("Zoom out") }
  tab
}

test "an entry on one side of a wing leaves the other side's gutter, and its overflow" {
  tab = open_zoomed_out(with_spouts(with_main([]), t_spouts))
  enter_capacity(tab, "Roof 1, south", "0.4")
  draw_wing(tab, 350.0, 850.0)
  overflow = "It gets 0.71 L/s and holds 0.34, so 0.37 L/s goes over the edge."
  expect tab.texts(css(".finding small")) == [overflow, overflow]

  enter_capacity(tab, "Roof 2, west", "1.6")
  if each(false, true) { tab.reload() }
  expect capacity_of(tab, "Roof 2, east") == "0.40"
  expect tab.texts(css(".finding small")) == [overflow]
  expect bought(tab, "Gutter") == ["10.0 m of 0.40", "12.0 m of 0.90", "10.0 m of 1.60"]

  enter_capacity(tab, "Roof 2, east", "1.6")
  expect tab.is_visible("No problems at 75 mm/h")
}

test "a capacity that's taken back on a wing doesn't turn up once the roofs part" {
  tab = open_plan(with_main([t_wing]))
  for capacity in ["2.8", "0.9"] { enter_capacity(tab, "Roof 2, west", capacity) }
  enter(tab, "Eave height", "2.6")
  expect capacity_of(tab, "Roof 1, south") == "0.90" and bought(tab, "Gutter") == ["37.0 m of 0.90"]
}

test "nor does one that's replaced on a hip wing, from the end that the join took away" {
  tab = open_plan(with_main([(:hip, (350, 600), (850, 1250))]))
  enter_capacity(tab, "Roof 2, west", "1.6")
  enter(tab, "Eave height", "2.6")
  expect tab.value("Gutter capacity") == "1.60"
}

test "a new wing shrinks the gutter that it shares, until the roofs part" {
  tab = open_zoomed_out(with_main([]))
  enter_capacity(tab, "Roof 1, south", "1.6")
  draw_wing(tab, 350.0, 850.0)
  expect capacity_of(tab, "Roof 1, south") == "0.90" and bought(tab, "Gutter") == ["32.0 m of 0.90"]

  tab.press_in("Roof 2, west", "enter")
  enter(tab, "Eave height", "2.6")
  expect capacity_of(tab, "Roof 1, south") == "1.60"
  expect bought(tab, "Gutter") == ["25.0 m of 0.90", "12.0 m of 1.60"]
}

test "a U has three sizes, and its main face shows the smallest, which an entry gives to all" {
  set_time_limit(120s)
  tab = open_zoomed_out(with_main([]))
  draw_wing(tab, 100.0, 500.0)
  draw_wing(tab, 700.0, 1100.0)
  enter_capacity(tab, "Roof 2, west", "0.4")
  enter_capacity(tab, "Roof 2, east", "1.6")
  enter_capacity(tab, "Roof 3, east", "2.8")
  expect capacity_of(tab, "Roof 3, west") == "1.60" and capacity_of(tab, "Roof 1, south") == "0.40"
  expect bought(tab, "Gutter")
    == ["7.5 m of 0.40", "12.0 m of 0.90", "15.0 m of 1.60", "7.5 m of 2.80"]

  enter_capacity(tab, "Roof 1, south", "0.4")
  expect bought(tab, "Gutter") == ["30.0 m of 0.40", "12.0 m of 0.90"]
}
