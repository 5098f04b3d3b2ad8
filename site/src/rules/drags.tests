import json
import ./examples { Example }
import ./fixtures { new_opening }
import ./house { House }
import ./plan { read_plan }
import ./samples { RoofRecipe, downspout, fitted, generated_house, hip_roof, lean_to, plan_of }
import ./shape { Wall }
import ./storm { storm_over }

fn after(plan: Plan, drag: Drag, from: (Int, Int), to: (Int, Int)) -> Plan? {
  stroke = Stroke {
    from: Point { x: from.0, y: from.1 },
    to: Point { x: to.0, y: to.1 },
    pixel: 3.0,
  }

  dragged(plan, drag, stroke)?.plan
}

test "a downspout follows the pointer round a corner" {
  var faces = hip_roof()
  faces[0] = fitted(faces[0], [downspout(9, 200)])
  plan = after(plan_of(faces), :fixture(9), (203, 604), (1090, 404)) else panic("it moves")
  expect plan.faces[0].fixtures.is_empty() and plan.faces[1].fixtures == [downspout(9, 200)]
}

test "a roof snaps to its neighbor when it's near, and otherwise to the grid" {
  plan = plan_of([lean_to(1, 0, 0, 400, 300, 500), lean_to(2, 70, 400, 200, 200, 250)])
  expect after(plan, :body(2), (0, 0), (33, -183))?.faces[1] == lean_to(2, 100, 200, 200, 200, 250)
  expect after(plan, :body(2), (0, 0), (33, -163))?.faces[1] == lean_to(2, 100, 240, 200, 200, 250)
}

test "a new fixture has to be near an eave" {
  plan = plan_of([lean_to(1, 0, 0, 400, 300, 500)])
  expect after(plan, :new_part(:high_point), (0, 0), (200, 140))?.fixtures().size == 1
  expect after(plan, :new_part(:high_point), (0, 0), (200, 160)) is none
}

test "a fixture that's dragged along its own eave stays on it" (recipes: List<RoofRecipe>) {
  var bare = generated_house(recipes)
  for edit face in bare.faces { face.fixtures = [] }
  id = bare.fresh_id()
  for piece in House(bare).pieces {
    face = bare.faces[piece.face]
    (first, last) = (piece.from + 10, min(piece.from + 50, piece.to() - 10))
    var plan = copy bare
    if not place(edit plan, id, :high_point, Seat { face: face.id, at: first }) { continue }
    (from, to) = (face.shape.point(first), face.shape.point(last))
    moved = after(plan, :fixture(id), (from.x, from.y), (to.x, to.y))
    expect moved?.face_with(id)?.id == face.id and moved?.fixture(id)?.at == last
  }
}

test "a door that's dragged along its own gable stays on it" (recipes: List<RoofRecipe>) {
  bare = generated_house(recipes)
  id = bare.fresh_id()
  wall = each(Wall.left, Wall.right)
  for face in bare.faces {
    var plan = copy bare
    if not place(edit plan, id, new_opening(:door), Seat { face: face.id, at: 10, wall }) {
      continue
    }

    frontage = face.shape.frontage(wall)
    (from, to) = (frontage.point(10), frontage.point(frontage.last))
    moved = after(plan, :fixture(id), (from.x, from.y), (to.x, to.y))
    expect moved?.face_with(id)?.id == face.id
    expect moved?.fixture(id)?.wall == wall and moved?.fixture(id)?.at == frontage.last
  }
}

test "whatever is let go within 4 cm of where it was stays there" (example: Example) {
  plan = example.plan()
  var handles = List<(Drag, Point)>()
  for face in plan.faces {
    (shape, id) = (face.shape, face.id)
    handles.push((:body(id), shape.point(0)))
    handles.push((:edge(id, :left), shape.point(0, up: 30)))
    handles.push((:edge(id, :right), shape.point(shape.length, up: 30)))
    handles.push((:edge(id, :eave), shape.point(30)))
    handles.push((:edge(id, :ridge), shape.point(30, up: shape.depth)))
    for fixture in face.fixtures {
      handles.push((:fixture(fixture.id), shape.point(fixture.at)))
    }
  }

  for paving in plan.pavings {
    for index, corner in paving.box().corners() {
      handles.push((:body(paving.id), corner))
      handles.push((:corner(paving.id, index), corner))
    }
  }

  // It's zoomed in so far that nothing snaps to a neighbor.
  (x, y) = (each(-4, 0, 4), each(-4, 0, 4))
  for (drag, at) in handles {
    stroke = Stroke { from: at, to: Point { x: at.x + x, y: at.y + y }, pixel: 0.5 }
    expect dragged(plan, drag, stroke)?.plan == plan
  }
}

type Move =
  | fixture
  | midway
  | mouth
  | body
  | edge(Grip)
  | corner
  | high_point
  | roof(RoofKind)
  | paving

test "no series of drags makes a plan that can't be rained on or saved" (
  moves: List<(Move, u8, i8, i8, i8, i8)>,
) {
  var plan = Example.wet_corner.plan()
  for (move, number, x, y, to_x, to_y) in moves[..min(moves.size, 8)] {
    id = Int(number) % 45
    drag: Drag = match move {
      :fixture => :fixture(id)
      :midway => :midway(Seat { face: id, at: 10 })
      :mouth => :mouth(id)
      :body => :body(id)
      :edge(grip) => :edge(id, grip)
      :corner => :corner(id, id % 4)
      :high_point => :new_part(:high_point)
      :roof(kind) => :new_roof(kind)
      :paving => :new_paving
    }

    from = (Int(x) * 13, Int(y) * 13)
    to = (Int(to_x) * 13, Int(to_y) * 13)
    plan = after(plan, drag, from, to) else continue
  }

  expect read_plan(json.encode(plan)) == plan
  expect storm_over(plan).accounts.size == plan.faces.size
}
