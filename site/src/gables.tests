// Doors and windows in a gable, from the tools to the list of problems.
import test_tabs { BrowserTab, css }
import ./acting { click_at, drag, enter, headlines, open_plan, saved_plan }
import ./rules/samples { door, downspout, fitted, gabled_house, in_gable, lean_to, plan_of }

with test_tabs

const blocked: List<Text> = ["D13 passes in front of a door"]

// Where the doors and windows are on the plan.
fn openings(tab: BrowserTab) -> List<(Int, Int)> {
  saved_plan(tab).faces.flat_map(face => {
    face.fixtures.filter(fixture => fixture.part is :opening(_)).map(fixture => {
      point = face.shape.frontage(fixture.wall).point(fixture.at)
      (point.x, point.y)
    })
  })
}

fn open_with_door() -> BrowserTab {
  open_plan(gabled_house([in_gable(:right, door(20, 300))], [downspout(13, 100)]))
}

test "a gable's door is drawn outside that end, and not in the view of the eave" {
  tab = open_with_door()
  path = tab.attribute(css("#plot .door .pane"), "d") else ""
  expect path.starts_with("M10") and path.contains(",345.0L10") and path.ends_with(",255.0")
  tab.press_in("Roof 1, south", "enter")
  expect tab.count(css(".elevation .wall")) == 1 and tab.count(css(".elevation .opening")) == 0
}

test "it's moved and widened by its fields, and deleted" {
  tab = open_with_door()
  tab.press_in("Door on the right end of Roof 1, south, at 3.0 m", "enter")
  expect headlines(tab) == blocked
  enter(tab, "From the eave", "3.1")
  expect tab.is_visible("From the eave has to be a number from 0.1 to 3.0 m.")
  enter(tab, "From the eave", "2.3")
  expect openings(tab) == [(1000, 370)] and headlines(tab).is_empty()
  enter(tab, "Width", "1.1")
  expect openings(tab) == [(1000, 370)] and headlines(tab) == blocked
  tab.click("Delete")
  expect openings(tab).is_empty() and headlines(tab).is_empty()
}

test "it moves with its roof, and a shallower face pushes it along" {
  tab = open_with_door()
  for key in ["enter", "shift+left"] { tab.press_in("Roof 1, south", key) }
  expect openings(tab) == [(950, 300)]
  enter(tab, "Depth on the plan", "2")
  expect openings(tab) == [(950, 400)]
}

test "its end can't be made a hip or a valley, but the other end can" {
  tab = open_with_door()
  tab.press_in("Roof 1, south", "enter")
  for edge in ["Hip", "Valley"] {
    tab.type("Right end", edge)
    expect tab.value("Right end") == "gable" and tab.is_disabled("Undo")
  }

  expect tab.has_text(css("body"), "That end has a door or a window")
  tab.type("Left end", "Hip")
  expect saved_plan(tab).faces[0].shape.left == :hip
}

test "it turns with its face, and so can change walls" {
  shed = fitted(lean_to(1, 0, 300, 600, 300, 260), [in_gable(:left, door(2, 100))])
  tab = open_plan(plan_of([shed]))
  tab.press_in("Face 1", "enter")
  tab.type("Slopes to", "North")
  expect openings(tab) == [(600, 100)]
  tab.click("Undo")
  expect openings(tab) == [(0, 200)]
}

fn flags_at(tab: BrowserTab, places: [Str]) -> List<Bool> {
  tab.press_in("Downspout D13", "enter")
  places.map(place => {
    enter(tab, "From the left end", place)
    headlines(tab) == blocked
  })
}

fn add_door_under_ridge() -> BrowserTab {
  tab = open_plan(gabled_house([], [downspout(13, 100)]))
  tab.click("Door")
  click_at(tab, 1000.0, 300.0)
  tab
}

test "a click under the ridge puts a door in the gable, which a reload keeps" {
  tab = add_door_under_ridge()
  for _ in 0..2 {
    expect openings(tab) == [(1000, 300)]
    expect flags_at(tab, ["0.3", "0.4", "1.6", "1.7"]) == [false, true, true, false]
    tab.reload()
  }
}

test "it's dragged along the gable as one step to undo, which a refused hip doesn't add to" {
  tab = add_door_under_ridge()
  drag(tab, (1018.0, 330.0), (1018.0, 480.0))
  expect openings(tab) == [(1000, 450)]
  expect flags_at(tab, ["0.1", "0.2"]) == [true, false]
  for _ in 0..2 { tab.click("Undo") }

  tab.press_in("Roof 1, south", "enter")
  tab.type("Right end", "Hip")
  expect openings(tab) == [(1000, 450)] and saved_plan(tab).faces[0].shape.right == :gable
  tab.click("Undo")
  expect openings(tab) == [(1000, 300)]
}

test "the arrows move it along the gable, under the ridge and back" {
  tab = open_with_door()
  tab.press_in("Door on the right end of Roof 1, south, at 3.0 m", "enter")
  for (key, y) in [
    ("down", 310), ("left", 310), ("shift+up", 260), ("up", 250), ("shift+down", 300),
  ] {
    tab.press(key)
    expect openings(tab) == [(1000, y)]
  }
}
