// A gutter that runs through a higher roof, from the flag to the offer that mends it.
import test_tabs { css }
import ./acting { headlines, loads, offers, open_plan }
import ./rules/faces { set_profile }
import ./rules/plan { Plan }
import ./rules/samples { high_point, with_main, with_spouts }

with test_tabs

const runs_through = "Roof 1, south has a stretch that runs through Roof 2"

// The wing is drawn into the main roof, and is too high to join it.
fn with_taller_wing(height: Int) -> Plan {
  var plan = with_main([(:gable, (350, 350), (850, 1250))])
  plan = with_spouts(plan, [(10, 600), (600, 0), (350, 1240), (850, 1240)])
  set_profile(edit plan, 4, height, 35)
  plan.settings.rainfall = 90
  plan
}

test "a stretch that runs through a taller wing is flagged under it, and a suggestion mends that" {
  tab = open_plan(with_taller_wing(each(530, 800)))
  expect headlines(tab) == [runs_through] and loads(tab).starts_with("0.59 ")
  expect (tab.attribute(css(".flag"), "transform") else "").starts_with("translate(605 605)")

  tab.click("Suggest a fix")
  expect offers(tab).proposals[0].starts_with("Add one on Roof 1, south")
  expect offers(tab).outlooks[0] == "Leaves no problems."
  tab.click("Use suggestion A")
  expect tab.is_visible("No problems at 90 mm/h")
}

test "a high point anywhere under the taller wing mends it, but not one just outside" {
  var plan = with_spouts(with_taller_wing(800), [(1190, 600)])
  expect headlines(open_plan(plan)).is_empty()

  (at, problems): (Int, List<Text>) =
    each((350, []), (850, []), (340, [runs_through]), (860, [runs_through]))
  plan.faces[0].fixtures.push(high_point(99, at))
  expect headlines(open_plan(plan)) == problems
}
