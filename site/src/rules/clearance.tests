import ../wording { headline }
import ./plan { Plan, Settings }
import ./problems { problems_of }
import ./samples { door, downspout, drained, fitted, lean_to, window }
import ./storm { storm_over }
import ./suggestions { best_advice, searches }

fn headlines(plan: Plan) -> List<Text> {
  problems_of(plan, storm_over(plan)).map(problem => headline(plan, problem))
}

// How far from the left the suggestions for one face are.
fn suggested_on(plan: Plan, name: Str) -> List<Int> {
  offers = searches(plan, storm_over(plan)).filter_map(search => best_advice(plan, search))
  offers.filter(it => it.suggestion.face().name == name).map(it => it.suggestion.seat.at)
}

// A house whose south eave runs from (0, 6) to (10, 6), with a porch against it.
fn house_with(fixtures: List<Fixture>, porch: Face) -> Plan {
  house = fitted(lean_to(10, 0, 600, 1000, 300, 520), fixtures)
  Plan { faces: [house, Face { ..porch, name: "Porch" }], pavings: [], settings: Settings {} }
}

fn narrow_porch(opening: Fixture, depth: Int, fixtures: List<Fixture>) -> Plan {
  porch = fitted(lean_to(11, 400, 600 + depth, 200, depth, 240), fixtures)
  house_with([drained(1, 10), opening], porch)
}

test "on a porch that's 1.2 m deep, no downspout is suggested in line with the door" {
  [at] = suggested_on(narrow_porch(door(20, 440), 120, []), "Porch") else panic("there's one")
  expect at >= 110
  expect headlines(narrow_porch(door(20, 440), 120, [downspout(2, 100)]))
    == ["D2 passes in front of a door"]
  expect headlines(narrow_porch(door(20, 440), 120, [downspout(2, 110)])).is_empty()
}

test "in front of a door reaches 3 m out, and in front of a window 1 m" {
  (opening, reach, flag) = each(
    (door(20, 440), 300, "D2 passes in front of a door"),
    (window(20, 440, 90), 100, "D2 passes in front of a window"),
  )

  expect headlines(narrow_porch(opening, reach, [downspout(2, 40)])) == [flag]
  expect headlines(narrow_porch(opening, reach + 10, [downspout(2, 40)])).is_empty()
}
