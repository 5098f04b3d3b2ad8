import test_tabs { BrowserTab, css, open_tab, wait }
import ../acting { bought, enter, headlines, loads, offers, open_plan, saved_plan }
import ../rules/plan { Downspout, Face, Fixture, Lead, Plan }
import ../rules/samples {
  along_the_wall, door, downspout, drained, fitted, fitted_main, hung, lean_to, paved, plan_of,
  window,
}

with test_tabs

fn suggesting(plan: Plan) -> BrowserTab {
  tab = open_plan(plan)
  tab.click("Suggest a fix")
  wait(1s)
  tab
}

// The place on the plan that a letter is for, and how many pixels it has stepped aside.
fn letter(tab: BrowserTab, name: Str) -> Text {
  place = tab.attribute(css(".ghost-spout", text: name), "transform") else panic("it has one")
  [x, y] = ["x", "y"].map(axis => tab.attribute(css(".ghost-spout text", text: name), axis) else "")
    else panic("there are two")
  "{place.cut_text(" scale").0} {x} {y}"
}

test "a path along the whole wall is kept dry by a pipe across it, and one Undo takes that back" {
  tab = suggesting(along_the_wall)
  items = ["2.5 m lengths", "Bends"]
  expect bought(tab, "Pipe", items: items) == ["10.4 m of 2.00, 2.5 m lengths 5, Bends 4"]
  expect offers(tab).proposals == ["Pipe D1's water 1.5 m outward"]
  expect offers(tab).outlooks == ["Leaves no problems."]
  expect letter(tab, "A") == "translate(605 755) 0 0"

  tab.click("Use suggestion A")
  expect tab.is_visible("No problems at 75 mm/h") and loads(tab) == "0.75 0.75"
  expect (tab.value("From the left end"), tab.value("Piped outward")) == ("6.0", "1.5")
  expect bought(tab, "Pipe", items: items) == ["11.9 m of 2.00, 2.5 m lengths 5, Bends 5"]

  offered = saved_plan(tab)
  tab.click("Undo")
  expect headlines(tab) == ["D1 soaks Path 1"] and saved_plan(tab) == along_the_wall
  enter(tab, "Piped outward", "1.5")
  expect saved_plan(tab) == offered
}

test "an offer gives its pipe's length and way" {
  (path, words) = each(
    ((520, 600, 1300, 690), "1.4 m outward"),
    ((530, 600, 1300, 690), "1.3 m to the left"),
    ((550, 600, 660, 1100), "1.1 m to the left"),
    ((-100, 600, 1300, 850), "3.0 m outward"),
  )
  tab = suggesting(paved(fitted_main(), [path]))
  expect offers(tab).proposals.filter(it => it.starts_with("Pipe")) == ["Pipe D1's water {words}"]
}

test "nothing is found if the patio is too deep, or the downspout is in front of a window" {
  var plan = paved(fitted_main(), [(-100, 600, 1300, 860)])
  if each(false, true) {
    plan = along_the_wall
    plan.faces[0].fixtures.push(window(9, 600, 1200))
  }

  tab = suggesting(plan)
  expect offers(tab).proposals.is_empty()
  expect tab.has_text(css(".offers"), "No place was found where one downspout helps.")
}

test "the pipe goes past both paths, and takes the place of an old one" {
  old_pipe = Downspout { number: 1, lead: Lead { along: 200, out: 50 } }
  plan = hung(paved(along_the_wall, [(-100, 750, 1300, 800)]), "Roof 1, south", 600, old_pipe)
  tab = suggesting(plan)
  expect offers(tab).proposals == ["Pipe D1's water 2.5 m outward"]
  tab.click("Use suggestion A")
  expect (tab.value("Piped outward"), tab.value("Piped to the right")) == ("2.5", "0.0")
  expect headlines(tab).is_empty()
}

test "a pipe comes before a move that leaves the same, and the move's letter makes way for it" {
  tab = suggesting(paved(fitted_main(), [(500, 600, 650, 1100)]))
  expect offers(tab).proposals
    == ["Pipe D1's water 1.0 m to the right", "Move D1 to Roof 1, south, 7.0 m from the left"]
  expect offers(tab).outlooks == ["Leaves no problems.", "Leaves no problems."]
  expect [letter(tab, "A"), letter(tab, "B")]
    == ["translate(705 605) 0 0", "translate(700 600) 0 -26"]
}

test "on the north side, to the right is to the west" {
  tab = suggesting(paved(fitted_main(), [(550, -500, 700, 0)]))
  expect offers(tab).proposals[0] == "Pipe D2's water 1.0 m to the right"
  expect letter(tab, "A") == "translate(495 -5) 0 0"
}

test "a longer pipe is offered where the shortest would empty onto a lean-to" {
  var plan = fitted_main()
  plan.faces.push(lean_to(9, 670, 750, 330, 150, 260))
  plan = hung(plan, "Face 9", 320, Downspout { number: 3 })
  tab = suggesting(paved(plan, [(500, 600, 650, 1100)]))
  expect offers(tab).proposals[0] == "Pipe D1's water 1.6 m to the left"
  expect loads(tab) == "0.75 0.75 0.10"
  tab.click("Use suggestion A")
  expect loads(tab) == "0.75 0.75 0.10" and headlines(tab).is_empty()
}

fn with_opening(opening: Fixture, path: (Int, Int, Int, Int)) -> Plan {
  var plan = fitted_main()
  plan.faces[0].fixtures.push(opening)
  paved(plan, [path])
}

fn expect_a_move_and_no_pipe(plan: Plan) {
  offered = offers(suggesting(plan)).proposals
  expect offered[0].starts_with("Move D1 to ") and not offered.any(it => it.starts_with("Pipe"))
}

test "a pipe keeps off a doorway and a window that reaches the ground, but passes below another" {
  (opening, words) = each(
    (door(9, 700), "2.6 m to the left"),
    (window(9, 700, 120, sill: 0), "2.6 m to the left"),
    (window(9, 700, 120), "1.4 m to the right"),
  )
  tab = suggesting(with_opening(opening, (400, 600, 690, 1100)))
  expect offers(tab).proposals[0] == "Pipe D1's water {words}"
}

test "a pipe may end just short of a doorway" {
  (at, words) = each((770, "1.0 m to the right"), (760, "1.6 m to the left"))
  tab = suggesting(with_opening(door(9, at), (500, 600, 650, 1100)))
  expect offers(tab).proposals[0] == "Pipe D1's water {words}"
}

test "a downspout is moved if its only way off the path is across a doorway" {
  expect_a_move_and_no_pipe(with_opening(door(9, 700), (300, 600, 700, 1100)))
}

test "no pipe is offered in at one wall of a taller lean-to and out at the other" {
  var plan = fitted_main()
  plan.faces.push(fitted(lean_to(9, 620, 800, 200, 200, 600), [drained(10, 190)]))
  expect_a_move_and_no_pipe(paved(plan, [(-100, 600, 600, 1100)]))
}

test "no pipe is offered through a wing that's joined" {
  var plan = fitted_main(roofs: [(:gable, (650, 600), (850, 900))])
  plan = hung(plan, "Roof 1, south", 1190, Downspout { number: 3 })
  expect_a_move_and_no_pipe(paved(plan, [(200, 600, 650, 1100)]))
}

test "no pipe is offered for a downspout that hangs over a porch" {
  var plan = fitted_main()
  plan.faces.push(fitted(lean_to(9, 300, 750, 600, 150, 260), [drained(10, 590)]))
  plan = hung(plan, "Roof 1, south", 600, Downspout { number: 1, lead: Lead { out: 200 } })
  expect_a_move_and_no_pipe(paved(plan, [(-100, 760, 1300, 860)]))
}

test "on the house with a wet corner, the pipe is between the moves of D2 and D5" {
  tab = open_tab("/")
  tab.click("Suggest a fix")
  [a, b, c] = offers(tab).proposals else panic("there are three")
  expect a == "Move D2 to Main roof, north, 0.1 m from the left"
  expect b == "Pipe D5's water 0.8 m to the left"
  expect c == "Move D5 to Garage, south, 5.5 m from the left"
  expect offers(tab).outlooks[1] == "Left to mend: Kitchen overflows its gutter."
}

test "a move that also cuts an overflow comes first, and the pipe's letter still keeps its place" {
  roof = Face { ..fitted(lean_to(1, 0, 0, 1000, 400, 250), [downspout(2, 100)]), capacity: 20 }
  tab = suggesting(paved(plan_of([roof]), [(0, 0, 150, 500), (260, 0, 1000, 500)]))
  expect offers(tab).proposals[..2]
    == ["Move D2 to Face 1, 2.0 m from the left", "Pipe D2's water 1.0 m to the right"]
  expect offers(tab).outlooks[..2] == [
    "Cuts the overflow at the ground to 0.12 L/s. Left to mend: Face 1 overflows its gutter.",
    "Left to mend: Face 1 overflows its gutter.",
  ]
  expect [letter(tab, "A"), letter(tab, "B")] == ["translate(200 0) 0 -26", "translate(205 5) 0 0"]
}

test "a pipe is found on a plan with more problems than the page searches through" {
  sheds = List.filled_by(11, index => lean_to(1 + index, index * 200, 500, 100, 100, 250))
  porch = fitted(lean_to(20, 0, 0, 1000, 200, 250), [downspout(21, 500)])
  tab = suggesting(paved(plan_of(sheds + [porch]), [(0, 0, 500, 100), (500, 0, 1000, 100)]))
  expect offers(tab).proposals.size == 3
    and offers(tab).proposals[0] == "Pipe D21's water 1.5 m outward"
}

test "Help tells of the pipe and its limits" {
  tab = open_tab("/")
  tab.click("Help")
  expect tab.has_text(css(".help"), "the shortest pipe of up to 3.0 m")
  expect tab.has_text(css(".help"), "No part of that pipe is under a roof, or in front of a door")
}

test "the hint makes way for a pipe's letter, unless a tool is chosen" {
  tab = suggesting(along_the_wall)
  expect tab.count(css(".hint")) == 0
  tab.click(each("Path", "Close suggestions", "Use suggestion A"))
  expect tab.count(css(".hint")) == 1
}
