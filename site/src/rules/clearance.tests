import ../offers/gathering { offers_for }
import ../wording { headline }
import ./plan { Downspout, Lead, Plan, Settings }
import ./problems { problems_of }
import ./samples {
  door, downspout, drained, fitted, gabled_house, in_gable, lean_to, plan_of, window,
}
import ./shape { Wall }
import ./storm { storm_over }

fn headlines(plan: Plan) -> List<Text> {
  problems_of(storm_over(plan)).map(problem => headline(plan, problem))
}

// How far from the left the offers for one face are.
fn offered_on(plan: Plan, name: Str) -> List<Int> {
  offers_for(plan).filter(it => it.placement.face().name == name).map(it => it.placement.seat.at)
}

// A house whose south eave runs from (0, 6) to (10, 6), with a porch against it.
fn house_with(fixtures: List<Fixture>, porch: Face) -> Plan {
  house = fitted(lean_to(10, 0, 600, 1000, 300, 520), fixtures)
  Plan { faces: [house, Face { ..porch, name: "Porch" }], pavings: [], settings: Settings {} }
}

fn narrow_porch(opening: Fixture, depth: Int, fixtures: List<Fixture>) -> Plan {
  porch = fitted(lean_to(11, 400, 600 + depth, 200, depth, 240), fixtures)
  house_with([drained(1, 10), opening], porch)
}

test "on a porch that's 1.2 m deep, no downspout is offered in line with the door" {
  [at] = offered_on(narrow_porch(door(20, 440), 120, []), "Porch") else panic("there's one")
  expect at >= 110
  expect headlines(narrow_porch(door(20, 440), 120, [downspout(2, 100)]))
    == ["D2 passes in front of a door"]
  expect headlines(narrow_porch(door(20, 440), 120, [downspout(2, 110)])).is_empty()
}

test "in front of a door reaches 3 m out, and in front of a window 1 m" {
  (opening, reach, flag) = each(
    (door(20, 440), 300, "D2 passes in front of a door"),
    (window(20, 440, 90), 100, "D2 passes in front of a window"),
  )

  expect headlines(narrow_porch(opening, reach, [downspout(2, 40)])) == [flag]
  expect headlines(narrow_porch(opening, reach + 10, [downspout(2, 40)])).is_empty()
}

// The porch runs from 3.5 to 6.5 m, and the house has a door in the middle of it.
fn wide_porch(height: Int, fixtures: List<Fixture>) -> Plan {
  porch = fitted(lean_to(11, 350, 750, 300, 150, height), [downspout(2, 10)])
  house_with([door(20, 500)] + fixtures, porch)
}

test "a downspout that ends on the porch roof only passes what's above that roof's eave" {
  over_the_door = downspout(1, 500)
  expect headlines(wide_porch(240, [over_the_door])).is_empty()
  expect headlines(wide_porch(210, [over_the_door])).is_empty()
  expect headlines(wide_porch(200, [over_the_door])) == ["D1 passes in front of a door"]
  expect headlines(wide_porch(240, [over_the_door, window(21, 500, 120, sill: 360)]))
    == ["D1 passes in front of a window"]
  expect headlines(wide_porch(240, [drained(1, 500)]))
    == ["D1 comes down inside Porch", "D1 passes in front of a door"]
}

fn piped(at: Int, lead: Lead) -> Fixture {
  Fixture { id: 1, at, part: :downspout(Downspout { number: 1, lead }) }
}

test "a piped downspout ends where it empties, and not on what's under it" {
  expect headlines(wide_porch(240, [piped(500, Lead { out: 200 })]))
    == ["D1 passes in front of a door"]

  side_door = door(21, 280)
  expect headlines(wide_porch(240, [side_door, piped(280, Lead { along: 100 })])).is_empty()
  expect headlines(wide_porch(240, [side_door, piped(280, Lead {})]))
    == ["D1 passes in front of a door"]
}

test "a place over the porch's door is offered, if the rest of the wall is glass" {
  glass = [window(21, 210, 440, sill: 300), window(22, 790, 440, sill: 300)]
  [at] = offered_on(wide_porch(240, glass), "Face 10") else panic("there's one")
  expect 450 <= at <= 550
}

test "a door in the gable, under the ridge, keeps the porch's downspout from its middle" {
  openings: List<Fixture> = [in_gable(:right, door(20, 300))]
  for at in 10..200 by 10 {
    flags: List<Text> = if 40 <= at <= 160 { ["D13 passes in front of a door"] } else { [] }
    expect headlines(gabled_house(openings, [downspout(13, at)])) == flags
  }

  [offered] = offered_on(gabled_house(openings, []), "Porch") else panic("there's one")
  expect offered is not 40..=160
}

test "the distances from a gable are the same as from an eave" {
  (opening, half_width, reach) = each((door(20, 200), 60, 300), (window(20, 200, 120), 70, 100))
  (wall, x, out) = each((Wall.left, 0, -1), (Wall.right, 1000, 1))
  house = fitted(lean_to(1, 0, 0, 1000, 400, 520), [in_gable(wall, opening)])
  for (aside, outward, is_in_front) in [
    (half_width, reach, true),
    (-half_width, -60, true),
    (half_width + 10, 0, false),
    (-half_width - 10, 0, false),
    (0, reach + 10, false),
    (0, -70, false),
  ] {
    shed = lean_to(2, x + out * outward - 10, aside - 200, 100, 100, 240)
    passed = opening_behind(shed, 10, Downspout { number: 1 }, House(plan_of([house, shed])))
    expect (passed is not none) == is_in_front
  }
}
