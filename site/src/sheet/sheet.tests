import test_tabs { BrowserTab, css, open_tab }
import ../acting { enter, open_plan, rows, saved_plan }
import ../rules/plan { Downspout, Lead, Plan }
import ../rules/samples { downspout, fitted, high_point, hip_roof, lean_to, plan_of }

with test_tabs

fn open_sheet() -> BrowserTab {
  tab = open_tab("/")
  tab.click("Job sheet")
  tab
}

test "the shopping list has each size of gutter, and the pipe" {
  tab = open_sheet()

  // The sides are 10, 7, 10, 7, 6, 5.6 and 5.6 m. That's nine whole lengths, and pieces of 3, 3,
  // 2, 2, 2, 1.6 and 1.6 m, which take five more. The brackets are 15 + 11 + 14 + 10 on the main
  // roof, and 9 on each of the others.
  expect rows(tab, "Gutter that holds 0.90 L/s", 2) == [
    "4.0 m lengths, for 51.2 m | 14", "Unions | 9", "Outside corners | 4", "Stop ends | 6",
    "Outlets | 5", "Brackets | 77",
  ]
  expect rows(tab, "Gutter that holds 1.60 L/s", 2)
    == ["4.0 m lengths, for 2.3 m | 1", "Stop ends | 2", "Outlets | 1", "Brackets | 5"]

  // The pipes are 5.5, 1.67, 0.51, 1.9, 2.5 and 2.5 m.
  expect rows(tab, "Pipe that takes 2.00 L/s", 2) == [
    "2.5 m lengths, for 14.6 m | 6",
    "Couplers | 2",
    "Bends | 12",
    "Wall clips | 18",
    "Shoes | 5",
    "Drain adapters | 1",
  ]

  enter(tab, "Gutter comes in", "10")
  expect rows(tab, "Gutter that holds 0.90 L/s", 2)[..2]
    == ["10.0 m lengths, for 51.2 m | 7", "Outside corners | 4"]
}

test "gutter in lengths of 3.66 m and pipe in 3.05 m aren't rounded, even by a reload" {
  tab = open_plan(plan_of([fitted(lean_to(1, 0, 0, 1110, 200, 310), [downspout(2, 10)])]))
  tab.click("Job sheet")
  expect (tab.value("Gutter comes in"), tab.value("Pipe comes in")) == ("4.0", "2.5")
  enter(tab, "Gutter comes in", "3.66")
  enter(tab, "Pipe comes in", "3.05")
  expect rows(tab, "Gutter that holds 0.90 L/s", 2)[..2]
    == ["3.66 m lengths, for 11.1 m | 4", "Unions | 3"]
  expect rows(tab, "Pipe that takes 2.00 L/s", 2)[..2]
    == ["3.05 m lengths, for 3.1 m | 2", "Couplers | 1"]

  tab.reload()
  tab.click("Job sheet")
  expect (tab.value("Gutter comes in"), tab.value("Pipe comes in")) == ("3.66", "3.05")
}

test "a stock length is saved, shown and bought just as it's typed, whatever its last digit" {
  tab = open_sheet()
  (field, list) = each(
    ("Gutter comes in", "Gutter that holds 0.90 L/s"),
    ("Pipe comes in", "Pipe that takes 2.00 L/s"),
  )
  for length in [100, 101, 112, 203, 244, 305, 366, 457, 488, 549, 610, 1199, 1200] {
    typed = "{length / 100}.{length / 10 % 10}" + if length % 10 > 0 { "{length % 10}" } else { "" }
    enter(tab, field, typed)
    settings = saved_plan(tab).settings
    expect [settings.gutter_stock, settings.pipe_stock].has(length)
    expect tab.value(field) == typed and rows(tab, list, 2)[0].starts_with("{typed} m lengths")
  }
}

test "each downspout's place, pipe and water are listed" {
  expect rows(open_sheet(), "Downspouts", 6)[..4] == [
    "D1 | Main roof, south | 0.3 m | 5.5 m | 0.73 L/s | into a drain",
    "D2 | Main roof, east | 1.1 m | 1.7 m | 0.73 L/s | onto Kitchen",
    "D3 | Kitchen | 5.5 m | 0.5 m | 0.94 L/s | onto Log store",
    "D4 | Log store | 2.0 m | 1.9 m | 1.14 L/s | onto the ground",
  ]
}

test "each face's rain is shown once at the ground" {
  tab = open_sheet()
  tab.click("Plan")
  enter(tab, "Rainfall", "36")
  tab.click("Job sheet")

  // Now a square meter sheds 0.01 L/s, and nothing overflows.
  expect rows(tab, "Where the rain ends up", 4) == [
    "Main roof, south | 22.8 m² | 0.23 L/s | 0.14 by D1, 0.09 by D4",
    "Main roof, east | 12.3 m² | 0.12 L/s | 0.12 by D4",
    "Main roof, north | 22.8 m² | 0.23 L/s | 0.09 by D1, 0.14 by D4",
    "Main roof, west | 12.3 m² | 0.12 L/s | 0.12 by D1",
    "Kitchen | 22.8 m² | 0.23 L/s | 0.23 by D4",
    "Log store | 4.6 m² | 0.05 L/s | 0.05 by D4",
    "Garage, south | 13.4 m² | 0.13 L/s | 0.13 by D5",
    "Garage, north | 13.4 m² | 0.13 L/s | 0.13 by D6",
    "All the roofs | 124.3 m² | 1.24 L/s | 1.24 L/s in all",
  ]
}

test "a gutter's stretches and brackets are listed from the left" {
  tab = open_sheet()
  expect rows(tab, "Stretches of Kitchen", 6) == [
    "Left end | D3 | 5.5 m | 17 mm | 1.16 L/s | ⚠ Overflows",
    "Right end | D3 | 0.5 m | 2 mm | 0.04 L/s | 4% full",
  ]

  // This gets 21.22 m², and its corners leave it 85% of 0.90 L/s.
  expect rows(tab, "Stretches of Main roof", 6)[0]
    == "High point at 5.7 m on Main roof, north | D1 | 11.6 m | 35 mm | 0.44 L/s | 57% full"

  brackets = rows(tab, "Brackets on Kitchen", 3)
  expect brackets[..2] == ["0.10 m | 0 mm | 2900 mm", "0.87 m | 3 mm | 2897 mm"]
  expect brackets[7..] == ["5.50 m | 17 mm | 2883 mm", "5.90 m | 15 mm | 2885 mm"]
}

test "Delete does nothing while the plan is out of sight" {
  tab = open_tab("/")
  tab.press_in("Kitchen", "enter")
  tab.click("Job sheet")
  tab.press("delete")
  expect tab.is_disabled("Undo")
}

test "an empty plan's sheet says what to do" {
  tab = open_plan(Plan.empty())
  tab.click("Job sheet")
  expect tab.is_visible("Draw a roof on the plan, and its gutters are listed here.")
}

test "flagged stretches, and a downspout that backs up, are on the sheet" {
  face = fitted(lean_to(1, 0, 0, 2200, 300, 250), [downspout(2, 100), high_point(3, 2100)])
  var plan = plan_of([face])
  plan.settings.downspout_capacity = 50
  plan.faces[0].fixtures[0].part = :downspout(Downspout { number: 2, lead: Lead { out: 150 } })
  tab = open_plan(plan)
  tab.click("Job sheet")
  expect rows(tab, "Stretches of Face 1", 6)[1..] == [
    "High point at 21.0 m on Face 1 | D2 | 20.0 m | 50 mm | 0.60 L/s | ⚠ Too flat",
    "High point at 21.0 m on Face 1 | Right end | 1.0 m | 0 mm | 0.03 L/s | ⚠ No downspout",
  ]
  expect rows(tab, "Downspouts", 6)
    == ["D2 | Face 1 | 1.0 m | 2.5 m + 1.5 m | 0.50 L/s | onto the ground"]
  expect rows(tab, "Where the rain ends up", 4)[0]
    == "Face 1 | 66.0 m² | 0.66 L/s | 0.16 as overflow, 0.50 by D2"
}

test "bracket heights carry on round a corner" {
  var faces = hip_roof()
  faces[0] = fitted(faces[0], [downspout(9, 500)])
  tab = open_plan(plan_of(faces))
  tab.click("Job sheet")

  // The eaves are 5 m up, and the outlet is 48 mm down. The gutter rises 3 mm a meter from there.
  expect rows(tab, "Brackets on South", 3).last() == "9.90 m | 33 mm | 4967 mm"
  expect rows(tab, "Brackets on East", 3).first() == "0.10 m | 33 mm | 4967 mm"
  expect rows(tab, "Brackets on East", 3).last() == "5.90 m | 15 mm | 4985 mm"
  expect rows(tab, "Brackets on North", 3).has("5.00 m | 0 mm | 5000 mm")
}

test "the spacing that's entered sets the brackets that are listed, bought and drawn" {
  tab = open_plan(plan_of([fitted(lean_to(1, 0, 0, 320, 200, 250), [downspout(2, 310)])]))
  tab.click("Job sheet")
  enter(tab, "Widest bracket gap", "100")
  expect rows(tab, "Brackets on Face 1", 3) == [
    "0.10 m | 0 mm | 2500 mm",
    "1.10 m | 4 mm | 2496 mm",
    "2.10 m | 7 mm | 2493 mm",
    "3.10 m | 10 mm | 2490 mm",
  ]
  expect rows(tab, "Gutter that holds 0.90 L/s", 2).last() == "Brackets | 4"
  expect tab.count(css(".sheet .bracket")) == 4
}
