import test_tabs { BrowserTab, css, wait }
import ./acting { enter, headlines, loads, open_plan, rows, saved_plan }
import ./rules/plan { Downspout, Lead, Plan }
import ./rules/samples { fitted_main, hung, paved, window }

with test_tabs

const along_the_wall = paved(fitted_main(), [(-100, 600, 1300, 700)])

fn suggesting(plan: Plan) -> BrowserTab {
  tab = open_plan(plan)
  tab.click("Suggest a fix")
  wait(1s)
  tab
}

fn proposals(tab: BrowserTab) -> List<Text> { tab.texts(css(".offer strong")) }
fn outlooks(tab: BrowserTab) -> List<Text> { tab.texts(css(".offer small")) }

// The place on the plan that a letter is for, and how many pixels it has stepped aside.
fn letter(tab: BrowserTab, name: Str) -> Text {
  place = tab.attribute(css(".ghost-spout", text: name), "transform") else panic("it has one")
  [x, y] = ["x", "y"].map(axis => tab.attribute(css(".ghost-spout text", text: name), axis) else "")
    else panic("there are two")
  "{place.cut_text(" scale").0} {x} {y}"
}

fn pipe_bought(tab: BrowserTab) -> List<Text> {
  tab.click("Job sheet")
  bought = rows(tab, "Pipe that takes 2.00 L/s", 2)
  tab.click("Plan")
  bought.filter(row => row.contains("lengths") or row.starts_with("Bends"))
}

test "a path along the whole wall is kept dry by a pipe across it, and one Undo takes that back" {
  tab = suggesting(along_the_wall)
  expect pipe_bought(tab) == ["2.5 m lengths, for 10.4 m | 5", "Bends | 4"]
  wait(1s)
  expect proposals(tab) == ["Pipe D1's water 1.5 m outward"]
  expect outlooks(tab) == ["Leaves no problems."]
  expect letter(tab, "A") == "translate(605 755) 0 0"

  tab.click("Use suggestion A")
  expect tab.is_visible("No problems at 75 mm/h") and loads(tab) == "0.75 0.75"
  expect (tab.value("From the left end"), tab.value("Piped outward")) == ("6.0", "1.5")
  expect pipe_bought(tab) == ["2.5 m lengths, for 11.9 m | 5", "Bends | 5"]

  offered = saved_plan(tab)
  tab.click("Undo")
  expect headlines(tab) == ["D1 soaks Path 1"] and saved_plan(tab) == along_the_wall
  enter(tab, "Piped outward", "1.5")
  expect saved_plan(tab) == offered
}

test "an offer gives its pipe's length and way" {
  (path, words) = each(
    ((520, 600, 1300, 690), "1.4 m outward"),
    ((530, 600, 1300, 690), "1.3 m to the left"),
    ((550, 600, 660, 1100), "1.1 m to the left"),
    ((-100, 600, 1300, 850), "3.0 m outward"),
  )
  tab = suggesting(paved(fitted_main(), [path]))
  expect proposals(tab).filter(it => it.starts_with("Pipe")) == ["Pipe D1's water {words}"]
}

test "nothing is found if the patio is too deep, or the downspout is in front of a window" {
  var plan = paved(fitted_main(), [(-100, 600, 1300, 860)])
  if each(false, true) {
    plan = along_the_wall
    plan.faces[0].fixtures.push(window(9, 600, 1200))
  }

  tab = suggesting(plan)
  expect proposals(tab).is_empty()
  expect tab.has_text(css(".offers"), "No place was found where one downspout helps.")
}

test "the pipe goes past both paths, and takes the place of an old one" {
  old_pipe = Downspout { number: 1, lead: Lead { along: 200, out: 50 } }
  plan = hung(paved(along_the_wall, [(-100, 750, 1300, 800)]), "Roof 1, south", 600, old_pipe)
  tab = suggesting(plan)
  expect proposals(tab) == ["Pipe D1's water 2.5 m outward"]
  tab.click("Use suggestion A")
  expect (tab.value("Piped outward"), tab.value("Piped to the right")) == ("2.5", "0.0")
  expect headlines(tab).is_empty()
}
