import test_tabs { css, open_tab }
import ../acting {
  enter, first_loads, headlines, hold, loads, not_joined, offers, open_plan, rows, saved_plan,
}
import ../rules/plan { Downspout, Face, Lead }
import ../rules/samples {
  door, downspout, fitted, fitted_main, fitted_unjoined_l, hung, lean_to, paved, plan_of,
  unjoined_l, window,
}

with test_tabs

test "two offers mend the example, as they say, and can be undone" {
  tab = open_tab("/")
  tab.click("Suggest a fix")
  expect offers(tab).outlooks[0] == "Stops the overflow. Left to mend: D5 soaks Drive."
  expect tab.texts(css(".ghost-spout")) == ["A", "B", "C"]
  tab.click("Use suggestion A")
  expect headlines(tab) == ["D5 soaks Drive"]

  expect offers(tab).outlooks[0] == "Leaves no problems."
  tab.click("Use suggestion A")
  expect tab.is_visible("No problems at 75 mm/h") and tab.count(css(".ghost-spout")) == 0

  tab.click("Undo")
  tab.click("Undo")
  expect loads(tab) == first_loads and tab.is_visible("Suggest a fix")
}

test "each offer's button puts a downspout where that offer's words say" {
  (index, letter) = each((0, "A"), (1, "B"), (2, "C"))
  tab = open_plan(unjoined_l)
  tab.click("Suggest a fix")
  said = offers(tab).proposals[index]
  tab.click("Use suggestion {letter}")

  placed = saved_plan(tab).faces.flat_map(face => face.fixtures.map(fixture => {
    "Add one on {face.name}, {fixture.at / 100}.{fixture.at / 10 % 10} m from the left"
  }))

  expect placed == [said]
}

test "an offer is withdrawn as soon as the plan changes" {
  tab = open_tab("/")
  tab.click("Suggest a fix")
  expect not offers(tab).proposals.is_empty()
  hold(tab, (1380.0, 100.0), (1380.0, 200.0))
  expect offers(tab).proposals.is_empty()
  tab.pointer_up()
  expect not offers(tab).proposals.is_empty()
}

test "an offer goes in the gap between two windows, and there's none once that's closed" {
  wall = fitted(lean_to(1, 0, 0, 1000, 300, 250), [window(2, 200, 400), window(3, 720, 560)])
  tab = open_plan(plan_of([wall]))
  tab.click("Suggest a fix")
  expect offers(tab).proposals == ["Add one on Face 1, 4.2 m from the left"]
  expect offers(tab).outlooks == ["Stops the overflow. Leaves no problems."]
  expect (tab.attribute(css(".ghost-spout"), "transform") else "").starts_with("translate(420 0)")

  tab.press_in("Window on Face 1, at 2.0 m", "enter")
  enter(tab, "Width", "4.2")
  expect offers(tab).proposals.is_empty()
    and tab.has_text(css(".offers"), "No place was found where one downspout helps.")
}

const only_unjoined = "Left to mend: {not_joined.join("; ")}."

test "using offer A four times mends an unjoined L, with every downspout outdoors" {
  tab = open_plan(unjoined_l)
  tab.click("Suggest a fix")
  var used = List<Text>()
  for _ in 0..4 {
    used.push(offers(tab).proposals[0])
    tab.click("Use suggestion A")
  }

  expect used == [
    "Add one on Roof 1, north, 6.0 m from the left",
    "Add one on Roof 1, south, 3.5 m from the left",
    "Add one on Roof 2, east, 0.1 m from the left",
    "Add one on Roof 2, west, 6.2 m from the left",
  ]
  expect headlines(tab) == not_joined
}

test "a downspout that comes down indoors is moved out, even off its drain" {
  tab = open_plan(fitted_unjoined_l(10, is_drained: true))
  tab.click("Suggest a fix")
  expect offers(tab).proposals == ["Move D4 to Roof 2, west, 6.2 m from the left, off its drain"]
  expect offers(tab).outlooks == [only_unjoined]
  tab.click("Use suggestion A")
  expect headlines(tab) == not_joined
}

test "a drain takes the example's D2 down through the kitchen, until it's moved or turned off" {
  tab = open_tab("/")
  tab.press_in("Downspout D2", "enter")
  tab.click("Into a drain")
  expect headlines(tab) == ["D2 comes down inside Kitchen", "D5 soaks Drive"]
  expect loads(tab) == "0.73 0.73 0.48 0.57 0.28 0.28"
  tab.click("Suggest a fix")
  expect offers(tab).proposals[0].starts_with("Move D2 to ")
  tab.click("Into a drain")
  expect headlines(tab) == ["Kitchen overflows its gutter", "D5 soaks Drive"]
}

test "a downspout that empties indoors is moved without its pipe" {
  piped = Downspout { number: 2, lead: Lead { along: 450, out: 100 } }
  tab = open_plan(hung(fitted_unjoined_l(640), "Roof 1, south", 350, piped))
  tab.click("Suggest a fix")
  expect offers(tab).proposals
    == ["Move D2 to Roof 1, south, 3.5 m from the left, without its pipe"]
  expect offers(tab).outlooks == [only_unjoined]
}

test "moving a downspout out comes first on a plan full of problems, even if it then overflows" {
  sheds = List.filled_by(11, index => lean_to(1 + index, index * 200, 500, 100, 100, 250))
  porch = Face { ..fitted(lean_to(20, 0, 0, 1000, 400, 250), [downspout(21, 500)]), capacity: 25 }
  cover = Face { ..lean_to(22, 20, 200, 980, 200, 500), has_gutter: false }
  tab = open_plan(plan_of(sheds + [porch, cover]))
  tab.click("Suggest a fix")
  expect offers(tab).proposals[0] == "Move D21 to Face 20, 0.1 m from the left"
  expect offers(tab).outlooks[0] == "Leaves 12 problems."
}

test "water that goes over three edges is only counted where it reaches the ground" {
  steps = [(400, 400, 700), (500, 100, 500), (600, 100, 300)]
  faces = List.filled_by(3, it => lean_to(1 + it, 0, steps[it].0, 1000, steps[it].1, steps[it].2))
  tab = open_plan(plan_of(faces, rainfall: 75))
  tab.click("Suggest a fix")
  [a, b, c] = offers(tab).proposals else panic("there are three")
  [after_a, after_b, after_c] = offers(tab).outlooks else panic("there are three")
  expect tab.is_visible("1.25 L/s off the roofs")
  expect a.starts_with("Add one on Face 3") and [b, c].all(it => it.starts_with("Add one on"))
  expect after_a.starts_with("Cuts the overflow at the ground to 0.00 L/s. Left to mend: ")
  expect [after_b, after_c].all(it => it.starts_with("Left to mend: "))
}

test "in a tropical storm, an offer's figure is what the job sheet then shows as overflow" {
  (index, letter, figure) = each((0, "A", "4.09"), (2, "C", "4.45"))
  tab = open_tab("/")
  enter(tab, "Rainfall", "300")
  tab.click("Suggest a fix")
  said = offers(tab)
  expect said.proposals == [
    "Move D2 to Main roof, north, 8.3 m from the left",
    "Move D3 to Kitchen, 4.0 m from the left",
    "Add one on Garage, south, 5.5 m from the left",
  ]
  expect said.outlooks[index].starts_with("Cuts the overflow at the ground to {figure} L/s. ")

  tab.click("Use suggestion {letter}")
  tab.click("Job sheet")
  shown = rows(tab, "Where the rain ends up", 4).filter_map(row => {
    (before, some(_)) = row.cut_text(" as overflow") else return none
    try before.cut_last(' ').1?.to_float()
  })

  expect shown.sum().to_fixed(2) == figure
}

test "an offer may empty a downspout onto a porch that has no gutter" {
  var plan = fitted_main()
  porch = fitted(lean_to(9, 700, 1000, 300, 400, 260), [door(10, 150)])
  plan.faces.push(Face { ..porch, has_gutter: false })
  tab = open_plan(paved(plan, [(-100, 600, 1300, 900)]))
  tab.click("Suggest a fix")
  expect offers(tab).proposals == ["Move D1 to Roof 1, south, 7.0 m from the left"]
  expect offers(tab).outlooks == ["Leaves no problems."]

  tab.click("Use suggestion A")
  tab.click("Job sheet")
  ends = rows(tab, "Where the rain ends up", 4)
  expect ends[0] == "Roof 1, south | 36.0 m² | 0.75 L/s | 0.75 off a bare eave"
  expect ends[2] == "Face 9 | 12.0 m² | 0.25 L/s | 0.25 off a bare eave"
}
