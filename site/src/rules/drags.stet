// What a drag does to a plan. It's always worked out afresh from the plan as it was when the drag
// began, so nothing builds up on the way, and letting go of it restores everything.
import ./fixtures { Seat, lead_to, nearest_seat, place }
import ./geometry { Box, Point, snap }
import ./plan { Id, Part, Plan }
import ./roofs { Grip, RoofKind, add_paving, add_roof, place_paving, pulled, reshape, shift }

pub type Drag =
  | fixture(Id)
  | midway(Seat)
  | mouth(Id)
  | body(Id)
  | edge(face: Id, grip: Grip)
  | corner(paving: Id, index: Size)
  | new_part(Part)
  | new_roof(RoofKind)
  | new_paving

// The pointer's path. `pixel` is how many centimeters a screen pixel is, since aim is in pixels.
pub data Stroke { from: Point, to: Point, pixel: F64 }

// The plan after a drag, and the thing that was dragged or made.
pub data Outcome { plan: Plan, subject: Id }

// How near an eave a new fixture has to be put, and how near another roof an edge snaps to it.
const seat_pixels = 50.0
const magnet_pixels = 7.0

// Returns none if the drag can't end here.
pub fn dragged(before: Plan, drag: Drag, stroke: Stroke) -> Outcome? {
  var plan = before
  offset = Point { x: stroke.to.x - stroke.from.x, y: stroke.to.y - stroke.from.y }
  subject = match drag {
    :fixture(id) => {
      (fixture, face) = (try plan.fixture(id), try plan.face_with(id))
      seat = Seat { face: face.id, at: fixture.at, wall: fixture.wall }
      try carry(edit plan, id, fixture.part, seat, offset)
    }
    :midway(seat) => try carry(edit plan, before.fresh_id(), :high_point, seat, offset)
    :mouth(id) => {
      lead_to(edit plan, id, stroke.to)
      id
    }
    :body(id) => {
      (moving, fixed) = split_corners(plan, id)
      shift(edit plan, id, attracted(moving, offset, fixed, stroke))
      id
    }
    :edge(id, grip) => {
      shape = try plan.face(id)?.shape
      wanted = try pulled(shape, grip, aimed(before, stroke.to, stroke))
      if not reshape(edit plan, id, wanted) { return none }
      id
    }
    :corner(id, index) => {
      opposite = (try plan.paving(id)).box().corners()[(index + 2) % 4]
      box = Box.between(opposite, aimed(before, stroke.to, stroke))
      if not place_paving(edit plan, id, box) { return none }
      id
    }
    :new_part(part) => return added(before, part, try seat_for(before, part, stroke))
    :new_roof(kind) => {
      (from, to) = (aimed(plan, stroke.from, stroke), aimed(plan, stroke.to, stroke))
      try add_roof(edit plan, kind, from, to)
    }
    :new_paving => {
      (from, to) = (aimed(plan, stroke.from, stroke), aimed(plan, stroke.to, stroke))
      try add_paving(edit plan, from, to)
    }
  }

  Outcome { plan, subject }
}

// A click makes a roof or a path of a usual size, around the place that was clicked.
pub fn clicked(plan: Plan, drag: Drag, at: Point, pixel: F64) -> Outcome? {
  half = match drag {
    :new_roof(:lean_to) => Point { x: 200, y: 150 }
    :new_roof(_) => Point { x: 450, y: 300 }
    :new_paving => Point { x: 60, y: 200 }
    else => Point { x: 0, y: 0 }
  }

  dragged(plan, drag, Stroke { from: at.moved(half, -1), to: at.moved(half, 1), pixel })
}

// The plan with a new fixture, or none if there's no room for it.
pub fn added(before: Plan, part: Part, seat: Seat) -> Outcome? {
  var plan = before
  id = plan.fresh_id()
  if place(edit plan, id, part, seat) { Outcome { plan, subject: id } } else { none }
}

// Where a new fixture would go, if the pointer is near enough to an eave or a gable.
pub fn seat_for(plan: Plan, part: Part, stroke: Stroke) -> Seat? {
  nearest_seat(plan, part, stroke.to, seat_pixels * stroke.pixel)
}

fn carry(edit plan: Plan, id: Id, part: Part, from: Seat, offset: Point) -> Id? {
  face = try plan.face(from.face)
  point = face.shape.frontage(from.wall).point(from.at).moved(offset, 1)
  seat = try nearest_seat(plan, part, point, F64.infinity(), from: face)
  if place(edit plan, id, part, seat) { id } else { none }
}

// The corners of what moves with this face or paving, and those of the roofs that stay.
fn split_corners(plan: Plan, id: Id) -> (List<Point>, List<Point>) {
  group = plan.face(id)?.group
  var moving = plan.paving(id)?.box().corners() else [], fixed = List<Point>()
  for face in plan.faces {
    edit corners = if face.group == group { moving } else { fixed }
    corners.extend(face.shape.corners())
  }

  (moving, fixed)
}

// The point of the grid that the pointer means.
fn aimed(plan: Plan, point: Point, stroke: Stroke) -> Point {
  corners = plan.faces.flat_map(face => face.shape.corners())
  attracted([Point { x: 0, y: 0 }], point, corners, stroke)
}

// An offset on the grid, which lines a moving corner up with a fixed one if it nearly does. That
// matters, since water falls through a gap of 10 cm between two roofs.
fn attracted(moving: [Point], offset: Point, fixed: [Point], stroke: Stroke) -> Point {
  reach = (magnet_pixels * stroke.pixel).to_int_clamped()
  Point {
    x: aligned(moving.map(it => it.x), offset.x, fixed.map(it => it.x), reach),
    y: aligned(moving.map(it => it.y), offset.y, fixed.map(it => it.y), reach),
  }
}

fn aligned(moving: [Int], offset: Int, fixed: [Int], reach: Int) -> Int {
  offsets = moving.flat_map(from => fixed.map(to => to - from))
  near = offsets.filter(other => (other - offset).abs() <= reach)
  snap(near.min_by(other => (other - offset).abs()) else offset)
}
