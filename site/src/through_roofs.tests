// A gutter that runs through a higher roof, from the flag to the offer that mends it.
import test_tabs { css }
import ./acting { headlines, loads, offers, open_plan }
import ./rules/faces { set_profile }
import ./rules/plan { Face, Plan }
import ./rules/samples { downspout, fitted, high_point, lean_to, plan_of, with_main, with_spouts }

with test_tabs

const runs_through = "Roof 1, south has a stretch that runs through Roof 2"

// The wing is drawn into the main roof, and is too high to join it.
fn with_taller_wing(height: Int) -> Plan {
  var plan = with_main([(:gable, (350, 350), (850, 1250))])
  plan = with_spouts(plan, [(10, 600), (600, 0), (350, 1240), (850, 1240)])
  set_profile(edit plan, 4, height, 35)
  plan.settings.rainfall = 90
  plan
}

test "a stretch that runs through a taller wing is flagged under it, and an offer mends that" {
  tab = open_plan(with_taller_wing(each(530, 800)))
  expect headlines(tab) == [runs_through] and loads(tab).starts_with("0.59 ")
  expect (tab.attribute(css(".flag"), "transform") else "").starts_with("translate(605 605)")

  tab.click("Suggest a fix")
  expect offers(tab).proposals[0].starts_with("Add one on Roof 1, south")
  expect offers(tab).outlooks[0] == "Leaves no problems."
  tab.click("Use suggestion A")
  expect tab.is_visible("No problems at 90 mm/h")
}

test "a high point anywhere under the taller wing mends it, but not one just outside" {
  var plan = with_spouts(with_taller_wing(800), [(1190, 600)])
  expect headlines(open_plan(plan)).is_empty()

  (at, problems): (Int, List<Text>) =
    each((350, []), (850, []), (340, [runs_through]), (860, [runs_through]))
  plan.faces[0].fixtures.push(high_point(99, at))
  expect headlines(open_plan(plan)) == problems
}

// Two higher roofs are over the east end of a gutter. The first is from 6 to 8 m along it.
fn under_two_roofs(second_from: Int) -> Plan {
  low = fitted(lean_to(9, 0, 0, 1000, 400, 250), [downspout(1, 100)])
  higher = [
    lean_to(2, 600, 100, 200, 200, 400),
    lean_to(3, second_from, 100, 1000 - second_from, 200, 400),
  ]

  plan_of([low] + higher.map(it => Face { ..it, has_gutter: false }), rainfall: 75)
}

test "higher roofs that touch count as one, so the gutter doesn't come out between them" {
  tab = open_plan(under_two_roofs(800))
  expect tab.is_visible("No problems at 75 mm/h") and loads(tab) == "0.75"
  expect headlines(open_plan(under_two_roofs(810)))
    == ["Face 9 has a stretch that runs through Face 2"]
}
