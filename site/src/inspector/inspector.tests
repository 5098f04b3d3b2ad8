import test_tabs { css, open_tab }
import ../acting { click_at, enter, first_loads, headlines, loads, open_for, open_plan, saved_plan }
import ../rules/samples { downspout, fitted, high_point, lean_to, plan_of }

with test_tabs

test "a larger gutter stops the overflow, whether it's picked or typed" {
  tab = open_tab("/")
  tab.press_in("Kitchen", "enter")
  expect tab.is_visible("22.8 m² is open to the rain.")
  tab.type("Typical gutter", "Square")
  expect tab.value("Gutter capacity") == "1.60" and headlines(tab) == ["D5 soaks Drive"]
  enter(tab, "Gutter capacity", "1,16")
  expect headlines(tab).size == 2 and tab.value("Typical gutter") == ""
  enter(tab, "Gutter capacity", "1.17")
  expect headlines(tab).size == 1
}

test "a capacity is set for the whole gutter, and a height for the whole roof" {
  tab = open_tab("/")
  tab.press_in("Main roof, north", "enter")
  enter(tab, "Gutter capacity", "2")
  tab.press_in("Garage, north", "enter")
  enter(tab, "Gutter capacity", "0.5")
  enter(tab, "Eave height", "3")
  faces = saved_plan(tab).faces
  expect faces.map(face => face.capacity) == [200, 200, 200, 200, 90, 160, 90, 50]
  expect faces.map(face => face.height) == [550, 550, 550, 550, 290, 190, 300, 300]
}

test "a downspout says whose rain it carries, across two lower roofs" {
  tab = open_tab("/")
  tab.press_in("Downspout D2", "enter")
  expect tab.is_visible("0.73 L/s onto Kitchen")

  // These are 8.925, 12.25 and 13.825 m².
  expect tab.texts(css(".sources li span:last-child")) == ["0.19 L/s", "0.26 L/s", "0.29 L/s"]
  tab.press_in("Downspout D4", "enter")
  expect tab.is_visible("1.14 L/s onto the ground")
  expect tab.texts(css(".sources li span:first-child")) == [
    "From Main roof, south",
    "From Main roof, east",
    "From Main roof, north",
    "From Kitchen",
    "From Log store",
  ]
}

test "a drain takes the main roof's water off the kitchen" {
  tab = open_tab("/")
  tab.press_in("Downspout D2", "enter")
  tab.click("Into a drain")
  expect loads(tab) == "0.73 0.73 0.48 0.57 0.28 0.28"
}

test "taking a gutter off hides its downspout, and putting it back restores it" {
  tab = open_tab("/")
  tab.press_in("Garage, south", "enter")
  tab.click("Has a gutter")
  expect not tab.is_visible("Downspout D5") and headlines(tab).has("Garage, south drips on Drive")
  tab.click("Has a gutter")
  expect tab.is_visible("Downspout D5") and loads(tab) == first_loads
}

test "an entry that's left half made goes to the thing that it was typed for" {
  tab = open_tab("/")
  tab.press_in("Kitchen", "enter")
  tab.type("Name", "Sun room")
  click_at(tab, -300.0, 200.0)
  expect tab.value("Name") == "Garage, north" and saved_plan(tab).faces[4].name == "Sun room"
  enter(tab, "Name", "  ")
  expect tab.value("Name") == "Garage, north"
}

test "so does one that's left by a tap" {
  tab = open_for(:finger)
  tab.press_in("Kitchen", "enter")
  tab.type("Name", "Sun room")
  tab.finger_down("Roof plan", -300.0, 200.0)
  tab.finger_up()
  expect tab.value("Name") == "Garage, north" and tab.is_visible("Sun room overflows its gutter")
}

type WayOut = tap_the_lawn | drag_a_downspout | tap_a_downspout | close | problem | job_sheet

test "an entry is kept however a finger leaves it" {
  set_time_limit(120s)
  way = each(WayOut.all)
  tab = open_for(:finger)
  tab.press_in("Kitchen", "enter")
  tab.type("Gutter capacity", "1.1")
  match way {
    :tap_the_lawn => tab.finger_down("Roof plan", 200.0, 850.0)
    :tap_a_downspout | :drag_a_downspout => tab.finger_down("Roof plan", 1380.0, 100.0)
    :close => tab.tap("Close")
    :problem => tab.tap(css(".finding", showing: "D5 soaks Drive"))
    :job_sheet => tab.tap("Job sheet")
  }

  if way == :drag_a_downspout { tab.finger_move("Roof plan", 1380.0, 580.0) }
  if way is :tap_the_lawn | :tap_a_downspout | :drag_a_downspout { tab.finger_up() }
  expect tab.stored(:local, "gutter-plan") is not none and saved_plan(tab).faces[4].capacity == 110
}

test "Backspace in a field doesn't delete the selection" {
  tab = open_tab("/")
  tab.press_in("Kitchen", "enter")
  tab.press_in("Name", "backspace")
  expect tab.count(css("#plot .roof")) == 8
  tab.click("Delete")
  expect tab.count(css("#plot .roof")) == 7 and tab.is_visible("Every gutter")
}

test "a wider door runs into the downspout beside it" {
  tab = open_tab("/")
  tab.press_in("Door on Garage, south, at 2.9 m", "enter")
  enter(tab, "Width", "4.7")
  expect headlines(tab).has("D5 passes in front of a door")
}

test "a steeper fall runs out of fascia" {
  tab = open_tab("/")
  enter(tab, "Fall", "5")
  expect tab.count(css(".finding", showing: "Its 11.6 m need a drop of 58 mm")) == 2
  enter(tab, "Room on the fascia", "58")
  expect headlines(tab).size == 2
}

test "a downspout is moved and piped by its fields" {
  tab = open_tab("/")
  tab.press_in("Downspout D5", "enter")
  enter(tab, "From the left end", "0.8")
  enter(tab, "Piped outward", "1")
  enter(tab, "Piped to the right", "-1.2")
  expect tab.attribute(css("#plot .lead"), "d") == "M-480,560L-595,665"
  expect headlines(tab) == ["Kitchen overflows its gutter"]
}

test "a path is resized by its fields, and moved out of the splash by the arrows" {
  tab = open_tab("/")
  tab.press_in("Drive", "enter")
  enter(tab, "North to south", "2")
  enter(tab, "West to east", "0.5")
  drive = saved_plan(tab).pavings[0]
  expect (drive.left, drive.top, drive.right, drive.bottom) == (-540, 560, -490, 760)
  for _ in 0..2 { tab.press_in("Drive", "shift+down") }
  expect headlines(tab) == ["Kitchen overflows its gutter"]
}

test "a shorter eave keeps its downspouts and high points apart, or else is refused" {
  marks = [downspout(2, 600), high_point(3, 700), downspout(4, 900)]
  tab = open_plan(plan_of([fitted(lean_to(1, 0, 0, 1000, 400, 250), marks)]))
  tab.press_in("Face 1", "enter")
  enter(tab, "Eave length", "5")
  expect saved_plan(tab).fixtures().map(fixture => fixture.at) == [430, 460, 490]

  enter(tab, "Eave length", "0.7")
  expect tab.is_visible("That eave would be too short for its downspouts and high points.")
  expect tab.value("Eave length") == "5.0"
  enter(tab, "Eave length", "0.8")
  expect saved_plan(tab).fixtures().map(fixture => fixture.at) == [10, 40, 70]
}
