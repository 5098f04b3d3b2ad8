// Drawing, moving and reshaping roofs and paving. A change that would leave the plan's limits does
// nothing.
import ./capacity { forget_capacities_beside }
import ./fixtures { refitted }
import ./geometry { Box, Coordinate, Point, Side, snap }
import ./house { House }
import ./joins { joins_of }
import ./plan { Face, Id, Paving, Plan, lowest_unused, max_faces }
import ./shape { Edge, Extent, Shape, max_extent, min_extent }

pub table RoofKind | label: Str   | height: Int | pitch: Int {
  lean_to          | "Lean-to"    | 260         | 15
  gable            | "Gable roof" | 520         | 35
  hip              | "Hip roof"   | 520         | 30
}

// The edges of a face that can be pulled.
pub type Grip = left | right | eave | ridge

// The face that fills a box and slopes to one side of it.
fn filling(box: Box, side: Side, ends: Edge = :gable) -> Shape? {
  (x, y, length, depth) = match side {
    :south => (box.left, box.bottom, box.width(), box.height())
    :north => (box.right, box.top, box.width(), box.height())
    :east => (box.right, box.bottom, box.height(), box.width())
    :west => (box.left, box.top, box.height(), box.width())
  }

  Shape {
    x: try Coordinate.of(x),
    y: try Coordinate.of(y),
    side,
    length: try Extent.of(length),
    depth: try Extent.of(depth),
    left: ends,
    right: ends,
  }
}

// The faces of a roof that's drawn from one corner to the opposite one, or none if it's too small
// or too large. Eaves go on the longer sides unless it's turned, and a lean-to's is the one where
// the drag ended.
pub fn roof_shapes(
  kind: RoofKind,
  from: Point,
  to: Point,
  is_turned: Bool = false,
) -> List<Shape>? {
  box = Box.between(from, to)
  is_wide = (box.width() >= box.height()) != is_turned
  span = if is_wide { box.height() } else { box.width() }
  if kind == :lean_to {
    side: Side = match (is_wide, to.y >= from.y, to.x >= from.x) {
      (true, true, _) => :south
      (true, false, _) => :north
      (false, _, true) => :east
      (false, _, false) => :west
    }

    return [try filling(box, side)]
  }

  var shapes = List<Shape>()
  for side in [Side.south, Side.east, Side.north, Side.west] {
    is_long = is_wide == (side is :north | :south)
    if kind == :gable and not is_long { continue }

    // An odd span can't be halved on the grid. A gable's second face takes what's left, but a hip
    // roof's faces all reach past the middle, or there'd be a hole at each end of its ridge.
    half = snap(span / 2)
    depth = if kind == :gable and side is :north | :west { span - half } else { half }
    whole = try filling(box, side, ends: if kind == :hip { :hip } else { :gable })
    shapes.push(Shape { ..whole, depth: try Extent.of(depth) })
  }

  shapes
}

// Returns the id of the first of the roof's faces that a join leaves. A gable's ridge goes the
// short way if that's what makes it a wing.
pub fn add_roof(edit plan: Plan, kind: RoofKind, from: Point, to: Point) -> Id? {
  position = plan.faces.size
  ways = [false, true].filter(is_turned => not is_turned or kind == :gable)
  plans = ways.map(way => with_roof(plan, kind, try roof_shapes(kind, from, to, is_turned: way)))
  joined = plans.find_where(made => {
    made is some(it) and joins_of(it.faces).any(join => join.wing.faces[0] == position)
  })

  plan = try plans[joined else 0]
  shown =
    House(plan).surfaces[position..].find_where(it => not it.is_gone) else panic("only a back goes")
  plan.faces[position + shown].id
}

fn with_roof(take plan: Plan, kind: RoofKind, shapes: [Shape]) -> Plan? {
  if plan.faces.size + shapes.size > max_faces { return none }

  group = lowest_unused(plan.faces.map(face => face.group))
  roof = unused_name("Roof", plan.faces.map(face => face.name))
  for shape in shapes {
    name = if shapes.size == 1 { roof } else { "{roof}, {shape.side.name}" }
    plan.faces.push(Face {
      id: plan.fresh_id(),
      group,
      name,
      shape,
      height: kind.height,
      pitch: kind.pitch,
    })
  }

  plan
}

pub fn add_paving(edit plan: Plan, from: Point, to: Point) -> Id? {
  name = unused_name("Path", plan.pavings.map(paving => paving.name))
  paving = try paving_in(Box.between(from, to), plan.fresh_id(), name)
  plan.pavings.push(paving)
  paving.id
}

fn unused_name(noun: Str, names: [Text]) -> Text {
  var number = 1
  while names.any(name => name.cut(',').0 == "{noun} {number}") { number += 1 }
  "{noun} {number}"
}

fn paving_in(box: Box, id: Id, name: Str) -> Paving? {
  if min(box.width(), box.height()) < 30 { return none }
  (left, right) = (try Coordinate.of(box.left), try Coordinate.of(box.right))
  Paving {
    id,
    name,
    left,
    right,
    top: try Coordinate.of(box.top),
    bottom: try Coordinate.of(box.bottom),
  }
}

// Returns false if the box is too small, or off the plot.
pub fn place_paving(edit plan: Plan, id: Id, box: Box) -> ignorable Bool {
  for edit paving in plan.pavings {
    if paving.id == id { paving = paving_in(box, id, paving.name) else return false }
  }

  true
}

// Moves a paving, or a face along with the others that were drawn with it.
pub fn shift(edit plan: Plan, id: Id, by: Point) {
  if plan.paving(id) is some(paving) {
    corners = paving.box().corners()
    place_paving(edit plan, id, Box.between(corners[0].moved(by, 1), corners[2].moved(by, 1)))
    return
  }

  group = plan.face(id)?.group else return
  var faces = copy plan.faces
  for edit face in faces {
    if face.group != group { continue }
    face.shape.x = Coordinate.of(face.shape.x + by.x) else return
    face.shape.y = Coordinate.of(face.shape.y + by.y) else return
  }

  plan.faces = faces
}

// The shape with one edge pulled to a point of the grid.
pub fn pulled(shape: Shape, grip: Grip, point: Point) -> Shape? {
  (along, up) = (shape.along(point), shape.up(point))
  (length, depth) = match grip {
    :left => (in_range(shape.length - along), shape.depth)
    :right => (in_range(along), shape.depth)
    :eave => (shape.length, in_range(shape.depth - up))
    :ridge => (shape.length, in_range(up))
  }

  start = match grip {
    :left => shape.point(shape.length - length)
    :eave => shape.point(0, up: shape.depth - depth)
    :right | :ridge => shape.point(0)
  }

  Shape { ..shape, x: try Coordinate.of(start.x), y: try Coordinate.of(start.y), length, depth }
}

fn in_range(extent: Int) -> Extent { extent.clamp(min_extent, max_extent) }

// The shape that covers the same rectangle, and slopes another way.
pub fn turned(shape: Shape, side: Side) -> Shape? {
  box = Box.between(shape.point(0), shape.point(shape.length, up: shape.depth))
  Shape { ..try filling(box, side), left: shape.left, right: shape.right }
}

// Fixtures stay where they are on the plan, as far as the new shape allows. Returns false, and
// changes nothing, if it has no room for them.
pub fn reshape(edit plan: Plan, id: Id, shape: Shape) -> ignorable Bool {
  index = plan.faces.find_where(face => face.id == id) else return false
  face = copy plan.faces[index]
  fixtures = refitted(face, shape) else return false
  plan.faces[index] = Face { ..face, shape, fixtures }
  true
}

// Removes a face with its fixtures, a fixture or a paving.
pub fn remove(edit plan: Plan, id: Id) {
  plan.faces.retain(face => face.id != id)
  plan.pavings.retain(paving => paving.id != id)
  for edit face in plan.faces { face.fixtures.retain(fixture => fixture.id != id) }
  forget_capacities_beside(edit plan, id)
}
