// The edits that add, move or remove a part, in any order, and what has to hold after each.
import json
import ./drags { Drag, Stroke, dragged }
import ./faces { change_face }
import ./fixtures { new_downspout, new_opening, slide }
import ./geometry { Point, Side }
import ./house { House }
import ./model { Roofs }
import ./plan { Id, Plan, read_plan }
import ./roofs { Grip, RoofKind, remove, reshape, turned }
import ./samples {
  Few, Several, door, downspout, fitted, high_point, in_gable, lean_to, plan_of, window,
}
import ./shape { Edge, Shape }

type Spot = (Several, Several)

// A Few picks one of the plan's faces or fixtures.
type Edit =
  | draw(RoofKind, Spot, Spot)
  | pave(Spot, Spot)
  | add_downspout(Spot)
  | add_high_point(Spot)
  | add_window(Spot)
  | carry(Few, Spot, Spot)
  | slide(Few, Several)
  | pull(Few, Grip, Spot)
  | set_length(Few, Several)
  | set_depth(Few, Several)
  | set_ends(Few, Edge, Edge)
  | turn(Few, Side)
  | switch_gutter(Few)
  | remove_face(Few)
  | remove_fixture(Few)

fn crowded_shed() -> Plan {
  fixtures = [downspout(2, 40), high_point(3, 200), window(4, 210, 100), downspout(5, 400)]
  gable_door = in_gable(:right, door(8, 200))
  plan_of([fitted(lean_to(1, 0, 200, 480, 200, 250), fixtures + [gable_door])])
}

// The shed with a wing in the middle of its eave.
fn crowded_t() -> Plan {
  var plan = crowded_shed()
  plan.faces[0].height = RoofKind.gable.height
  drag(edit plan, :new_roof(:gable), (8, 5), (16, 20))
  plan
}

fn pick(ids: [Id], choice: Few) -> Id {
  if ids.is_empty() { 0 } else { ids[choice % ids.size] }
}

fn drag(edit plan: Plan, kind: Drag, from: Spot, to: Spot) {
  points = [from, to].map(spot => Point { x: spot.0 * 20, y: spot.1 * 20 })
  plan =
    dragged(plan, kind, Stroke { from: points[0], to: points[1], pixel: 3.0 })?.plan else return
}

fn set_shape(edit plan: Plan, id: Id, changed: fn(Shape) -> Shape?) {
  shape = changed(plan.face(id)?.shape else return) else return
  reshape(edit plan, id, shape)
}

fn apply(edit plan: Plan, change: Edit) {
  (faces, fixtures) = (plan.faces.map(it => it.id), plan.fixtures().map(it => it.id))
  match change {
    :draw(kind, from, to) => drag(edit plan, :new_roof(kind), from, to)
    :pave(from, to) => drag(edit plan, :new_paving, from, to)
    :add_downspout(at) => drag(edit plan, :new_part(new_downspout(plan)), at, at)
    :add_high_point(at) => drag(edit plan, :new_part(:high_point), at, at)
    :add_window(at) => drag(edit plan, :new_part(new_opening(:window)), at, at)
    :carry(which, from, to) => drag(edit plan, :fixture(pick(fixtures, which)), from, to)
    :slide(which, steps) => slide(edit plan, pick(fixtures, which), (steps - 12) * 10)
    :pull(which, grip, to) => drag(edit plan, :edge(pick(faces, which), grip), to, to)
    :set_length(which, steps) => {
      set_shape(edit plan, pick(faces, which), it => Shape { ..it, length: 50 + steps * 20 })
    }
    :set_depth(which, steps) => {
      set_shape(edit plan, pick(faces, which), it => Shape { ..it, depth: 50 + steps * 20 })
    }
    :set_ends(which, left, right) => {
      set_shape(edit plan, pick(faces, which), it => Shape { ..it, left, right })
    }
    :turn(which, side) => set_shape(edit plan, pick(faces, which), it => turned(it, side))
    :switch_gutter(which) => {
      change_face(edit plan, pick(faces, which), it => it.has_gutter = not it.has_gutter)
    }
    :remove_face(which) => remove(edit plan, pick(faces, which))
    :remove_fixture(which) => remove(edit plan, pick(fixtures, which))
  }
}

test "the downspouts and high points on an eave stay 30 cm apart" (changes: List<Edit>) {
  var plan = each(crowded_shed(), crowded_t())
  for change in changes[..min(changes.size, 12)] {
    apply(edit plan, change)
    for face in plan.faces {
      places = face.fixtures.filter(it => it.part is not :opening(_)).map(it => it.at).sorted()
      for index in 1..places.size { expect places[index] - places[index - 1] >= 30 }
    }
  }
}

test "a downspout or a high point is only ever put where there's gutter" (changes: List<Edit>) {
  var plan = crowded_t()
  expect House(plan).joins.size == 1
  for change in changes[..min(changes.size, 12)] {
    before = copy plan
    apply(edit plan, change)
    if change is not :add_downspout(_) | :add_high_point(_) | :carry(..) | :slide(..) { continue }
    roofs = Roofs(House(plan))
    for index, face in plan.faces {
      for fixture in face.fixtures {
        if fixture.part is :opening(_) or before.faces[index].fixtures.has(fixture) { continue }
        expect roofs.has_eave(index, fixture.at - 5) and roofs.has_eave(index, fixture.at + 5)
      }
    }
  }
}

test "a plan can be edited and read back, however it's numbered" (changes: List<Edit>) {
  var plan = crowded_shed()
  plan.faces[0].id = each(1, 7, 999_999_998, 1_000_000_000)
  plan.faces[0].group = each(1, 6, 1_000_000_000)
  for change in changes[..min(changes.size, 12)] {
    before = copy plan
    apply(edit plan, change)
    expect read_plan(json.encode(plan)) == plan

    // A new roof doesn't join one that's there.
    for face in plan.faces {
      expect before.face(face.id) is not none or before.faces.all(it => it.group != face.group)
    }
  }
}
