import test_tabs { BrowserTab, css, open_tab }
import ./acting { click_at, drag, first_loads, hold, loads, open_for, open_plan, saved_plan }
import ./rules/plan { Plan }
import ./rules/samples { paved }

with test_tabs

// With D3 under the main roof's water, it takes 35 + 22.8 m², and the log store only its own.
const mended_loads = "0.73 0.73 1.20 0.10 0.28 0.28"

test "the water follows a downspout while it's dragged, and the move is one step to undo" {
  tab = open_tab("/")
  hold(tab, (1380.0, 100.0), (1400.0, 300.0))
  tab.point_at("Roof plan", 1400.0, 580.0)
  expect loads(tab) == mended_loads and tab.is_disabled("Undo")
  tab.pointer_up()
  expect tab.count(css(".piece.overflowing")) == 0

  tab.click("Undo")
  expect loads(tab) == first_loads and tab.is_disabled("Undo")
  tab.press("ctrl+shift+z")
  expect loads(tab) == mended_loads
  tab.reload()
  expect loads(tab) == mended_loads
}

test "dragging a halfway high point places it, and deleting it brings the halfway one back" {
  tab = open_tab("/")

  // The divide moves 1.7 m west, over a roof that's 3.5 m deep, so D2 gains 5.95 m².
  drag(tab, (570.0, 700.0), (400.0, 720.0))
  expect loads(tab).starts_with("0.61 0.85")
  expect tab.is_visible("High point on Main roof, south, at 4.0 m")
  tab.press("delete")
  expect loads(tab) == first_loads
}

test "Escape puts back what's being dragged" {
  tab = open_tab("/")
  hold(tab, (1380.0, 100.0), (1380.0, 580.0))
  tab.press("escape")
  tab.point_at("Roof plan", 1380.0, 570.0)
  tab.pointer_up()
  expect loads(tab) == first_loads and tab.is_disabled("Undo")
}

test "a touch that's interrupted, or joined by a second finger, changes nothing" {
  tab = open_for(:finger)
  for is_pinch in [false, true] {
    tab.finger_down("Roof plan", 1380.0, 100.0)
    tab.finger_move("Roof plan", 1380.0, 580.0)
    expect loads(tab) == mended_loads
    if is_pinch {
      tab.finger_down("Roof plan", 200.0, 850.0, finger: 2)
      tab.finger_up(finger: 2)
      tab.finger_up()
    } else {
      tab.cancel_touch()
    }

    expect loads(tab) == first_loads and tab.is_disabled("Undo")
  }
}

test "a roof has to be selected before a drag moves it" {
  tab = open_tab("/")
  drag(tab, (1200.0, 250.0), (1200.0, 150.0))
  expect tab.is_disabled("Undo")

  // Once the kitchen is away from the house, it only has its own 22.8 m².
  click_at(tab, 1200.0, 250.0)
  drag(tab, (1200.0, 250.0), (1200.0, 100.0))
  expect loads(tab).starts_with("0.73 0.73 0.48")
}

test "the keyboard takes a downspout round a corner" {
  tab = open_tab("/")
  tab.press_in("Downspout D1", "enter")
  for key in ["left", "left", "left", "shift+up"] { tab.press(key) }
  expect tab.is_focused("Downspout D1")
  expect saved_plan(tab).faces[3].fixtures.map(fixture => fixture.at) == [640]
}

fn view_corner(tab: BrowserTab) -> List<Int> {
  numbers = (tab.attribute("Roof plan", "viewBox") else "").words().list()
  numbers[..2].filter_map(number => number.to_float()?.round().to_int_clamped())
}

test "with nothing selected, the arrows move the view" {
  tab = open_tab("/")
  tab.click("Zoom in")
  for focused in ["Roof plan", "Kitchen"] {
    start = view_corner(tab)
    for key in ["right", "down"] { tab.press_in(focused, key) }
    expect view_corner(tab)[0] > start[0] and view_corner(tab)[1] > start[1]
    for key in ["left", "up"] { tab.press_in(focused, key) }
    expect view_corner(tab) == start and tab.is_disabled("Undo")
  }
}

test "a change in another tab cancels a drag here, and isn't undone from here" {
  (first, second) = (open_tab("/"), open_tab("/"))
  first.press_in("Downspout D5", "enter")
  first.press("right")
  hold(first, (1380.0, 100.0), (1380.0, 580.0))
  second.press_in("Downspout D6", "enter")
  second.press("delete")
  first.pointer_up()
  expect loads(first) == "0.73 0.73 0.94 1.14 0.28" and first.is_disabled("Undo")
}

test "Undo keeps 200 steps" {
  set_time_limit(300s)
  tab = open_plan(paved(Plan.empty(), [(0, 0, 100, 400)]))
  tab.press_in("Path 1", "enter")
  for _ in 0..201 { tab.press("right") }
  expect saved_plan(tab).pavings[0].left == 2010
  for _ in 0..200 { tab.click("Undo") }
  expect saved_plan(tab).pavings[0].left == 10 and tab.is_disabled("Undo")
}
