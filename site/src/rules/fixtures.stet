// Placing and sliding downspouts, high points, doors and windows.
import ./geometry { Point, grid, snap }
import ./gutters { gutters_of }
import ./house { House }
import ./plan {
  Downspout, Face, Fixture, Id, Lead, Opening, OpeningKind, Part, Plan, lowest_unused, max_lead,
}
import ./shape { Shape, Wall }

// Downspouts and high points on one eave need this much gutter between them.
const min_gap = 30

// While a fixture is dragged, a wall at another height has to be this much nearer to take it.
const loyalty = 60.0

// A place on the eave, or in a gable, of the face that has this id.
pub data Seat { face: Id, at: Int, wall: Wall = :eave }

pub fn new_downspout(plan: Plan) -> Part { :downspout(Downspout { number: unused_number(plan) }) }

// The lowest number that no downspout has.
pub fn unused_number(plan: Plan) -> Id {
  taken = plan.fixtures().filter_map(fixture => {
    if fixture.part is :downspout(downspout) { some(downspout.number) } else { none }
  })

  lowest_unused(taken)
}

pub fn new_opening(kind: OpeningKind) -> Part {
  match kind {
    :door => :opening(Opening { kind, width: 90, sill: 0, height: 210 })
    :window => :opening(Opening { kind, width: 120, sill: 90, height: 120 })
  }
}

// A length of wall or gutter that takes a part, anywhere from `first` to `last`.
data Site { face: Face, wall: Wall, first: Int, last: Int }

// A door or a window needs a wall, and any other part needs a piece of gutter.
fn sites_on(house: House, index: Size, part: Part) -> List<Site> {
  face = house.plan.faces[index]
  if part is :opening(_) {
    return Wall.all
      .filter(wall => face.shape.has_wall(wall))
      .map(wall => Site { face, wall, first: grid, last: face.shape.frontage(wall).last })
  }

  if not face.has_gutter { return [] }
  house.pieces_of(index)
    .map(it => Site { face, wall: :eave, first: it.from + grid, last: it.to() - grid })
}

fn Site.seat_nearest(self, point: Point) -> Seat {
  at = snap(@face.shape.frontage(@wall).place_of(point)).clamp(@first, @last)
  Seat { face: @face.id, at, wall: @wall }
}

fn Site.distance(self, point: Point) -> F64 {
  nearest = @face.shape.frontage(@wall).point(@seat_nearest(point).at)
  F64(point.x - nearest.x).hypot(F64(point.y - nearest.y))
}

// The place for a part that's nearest to a point, if there's one within `reach`. `from` is the face
// that the part is coming from.
pub fn nearest_seat(plan: Plan, part: Part, point: Point, reach: F64, from: Face? = none) -> Seat? {
  house = House(plan)

  // The highest faces come first, and of those the latest. A join makes no difference to this.
  sites = List
    .filled_by(plan.faces.size, index => Size(index))
    .sorted_by(index => plan.faces[index].height)
    .reversed()
    .flat_map(index => sites_on(house, index, part))
    .filter(site => site.distance(point) <= reach)

  // Walls that are in line are equally near. Then the part keeps to its own face or roof.
  ranks = sites.map(site => {
    handicap = if from is none or from?.height == site.face.height { 0.0 } else { loyalty }
    nearness = (site.distance(point) + handicap).to_int_clamped()
    (nearness, from?.id != site.face.id, from?.group != site.face.group)
  })

  best = try ranks.min()
  var tied = List<Site>()
  for index, rank in ranks {
    if rank == best { tied.push(sites[index]) }
  }

  // Otherwise it goes to the top one of those that the point is over. But a porch's end may butt on
  // the house, and a door there is the house's, so with a gable the higher wall comes first.
  has_gable = tied.any(site => site.wall != :eave)
  chosen = try tied.min_by(site => {
    is_outside = site.face.shape.frontage(site.wall).distance_out(point) > 0
    (if has_gable { -site.face.height } else { 0 }, site.wall != :eave, is_outside)
  })

  chosen.seat_nearest(point)
}

// Where the keyboard puts a new part on a face: a third of the way along its eave, or else as near
// to that as there's gutter.
pub fn usual_seat(plan: Plan, id: Id, part: Part) -> Seat? {
  index = try plan.faces.find_where(face => face.id == id)
  shape = plan.faces[index].shape
  point = shape.point(shape.length / 3)
  sites = sites_on(House(plan), index, part).filter(site => site.wall == :eave)
  sites.min_by(site => site.distance(point).to_int_clamped())?.seat_nearest(point)
}

// Whether a part can go at a seat. The fixture with this id is the one being placed.
pub fn has_room(plan: Plan, seat: Seat, part: Part, id: Id) -> Bool {
  index = plan.faces.find_where(face => face.id == seat.face) else return false
  face = plan.faces[index]
  if seat.at != face.nearest_seat(seat.at, wall: seat.wall) { return false }
  if part is :opening(_) { return face.shape.has_wall(seat.wall) }

  seat.wall == :eave and House(plan).has_gutter(index, seat.at) and face.fixtures.all(other => {
    other.id == id or other.part is :opening(_) or (other.at - seat.at).abs() >= min_gap
  })
}

// Whether a new shape would take away a gable that has a door or a window in it.
pub fn loses_a_wall(face: Face, shape: Shape) -> Bool {
  face.fixtures.any(fixture => not shape.has_wall(fixture.wall))
}

// A face's fixtures, each brought within its wall on a new shape, or none if they don't fit. A
// downspout or high point leaves room for all the others that are on each side of it.
pub fn refitted(face: Face, shape: Shape) -> List<Fixture>? {
  if loses_a_wall(face, shape) { return none }
  marks = face.fixtures.filter(fixture => fixture.part is not :opening(_))
  var moved = List<Fixture>()
  for fixture in face.fixtures {
    (before, after) = (face.shape.frontage(fixture.wall), shape.frontage(fixture.wall))
    offset = if shape.side == face.shape.side { after.place_of(before.start) } else { 0 }
    gap = if fixture.part is :opening(_) { 0 } else { min_gap }
    first = grid + gap * marks.count(other => other.at < fixture.at)
    last = after.last - gap * marks.count(other => other.at > fixture.at)
    if first > last { return none }
    moved.push(Fixture { ..fixture, at: (fixture.at + offset).clamp(first, last) })
  }

  moved
}

// The fixture with this id is this part, it's at this seat, and it's nowhere else.
pub spec fn is_placed(plan: Plan, id: Id, part: Part, seat: Seat) -> Bool {
  is_there = every face in plan.faces {
    every fixture in face.fixtures {
      if fixture.id == id {
        face.id == seat.face
          and fixture.wall == seat.wall
          and fixture.at == seat.at
          and fixture.part == part
      }
    }
  }

  is_there and every face in plan.faces {
    if face.id == seat.face {
      any fixture in face.fixtures { fixture.id == id }
    }
  }
}

// Whether the fixture with this id is this part at this seat, and no other fixture has its id.
pub fn is_at(plan: Plan, id: Id, part: Part, seat: Seat) -> Bool {
  claim result == is_placed(plan, id, part, seat)

  placed = Fixture { id, at: seat.at, part, wall: seat.wall }
  plan.faces.all(face => {
    found = face.fixtures.filter(fixture => fixture.id == id)
    if face.id == seat.face {
      not found.is_empty() and found.all(it => it == placed)
    } else {
      found.is_empty()
    }
  })
}

spec fn keeps_the_rest(before: Face, after: Face, id: Id) -> Bool {
  Face { ..before, fixtures: [] } == Face { ..after, fixtures: [] }
    and (every fixture in before.fixtures { fixture.id == id or after.fixtures.has(fixture) })
    and (every fixture in after.fixtures { fixture.id == id or before.fixtures.has(fixture) })
}

// Two plans are the same, apart from the fixture that has this id.
pub spec fn differ_only_in(before: Plan, after: Plan, id: Id) -> Bool {
  before.pavings == after.pavings
    and before.settings == after.settings
    and before.faces.size == after.faces.size
    and every index, face in after.faces { keeps_the_rest(before.faces[index], face, id) }
}

// Two plans are the same, even in their order, apart from the pipe of the downspout with this id.
pub spec fn differ_only_in_pipe(before: Plan, after: Plan, id: Id) -> Bool {
  before.pavings == after.pavings
    and before.settings == after.settings
    and before.faces.size == after.faces.size
    and every index, face in after.faces {
      earlier = before.faces[index]
      Face { ..earlier, fixtures: [] } == Face { ..face, fixtures: [] }
        and earlier.fixtures.size == face.fixtures.size
        and every order, fixture in face.fixtures {
          fixture == earlier.fixtures[order]
            or fixture.id == id and is_repiped(earlier.fixtures[order], fixture)
        }
    }
}

spec fn is_repiped(before: Fixture, after: Fixture) -> Bool {
  Fixture { ..before, part: after.part } == after
    and before.part is :downspout(was)
    and after.part is :downspout(now)
    and Downspout { ..was, lead: now.lead } == now
}

// Puts a part at a seat, in place of any fixture that has this id. Returns false, and changes
// nothing, if there's no room.
pub fn place(edit plan: Plan, id: Id, part: Part, seat: Seat) -> ignorable Bool {
  claim result == has_room(old plan, seat, part, id)
  claim if result { is_placed(plan, id, part, seat) } else { identical(plan, old plan) }
  claim differ_only_in(old plan, plan, id)

  if not has_room(plan, seat, part, id) { return false }
  for edit face in plan.faces {
    // The list is kept in the order of its ids, so that a move there and back changes nothing.
    var fixtures = face.fixtures.filter(fixture => fixture.id != id)
    if face.id == seat.face {
      fixtures.push(Fixture { id, at: seat.at, part, wall: seat.wall })
    }

    face.fixtures = fixtures.sorted_by(fixture => fixture.id)
  }

  true
}

// Moves a fixture along its wall, or back if `distance` is negative. One that's on a gutter goes
// round its corners, and hops over whatever is in its way.
pub fn slide(edit plan: Plan, id: Id, distance: Int) {
  (some(fixture), some(face)) = (plan.fixture(id), plan.face_with(id)) else return
  if fixture.part is :opening(_) {
    place(edit plan, id, fixture.part, seat_on_wall(plan, face, fixture, fixture.at + distance))
    return
  }

  house = House(plan)
  for extra in 0..=2 * min_gap by grid {
    further = distance + if distance < 0 { -extra } else { extra }
    seat = seat_along(house, Seat { face: face.id, at: fixture.at }, further)
      else return slide_out(edit plan, house, face, fixture, distance)
    if place(edit plan, id, fixture.part, seat) { return }
  }
}

// From a part of an eave that's gone, a fixture goes on to the next piece. If there's none that
// way, it goes to the nearest gutter of its height.
fn slide_out(edit plan: Plan, house: House, own: Face, fixture: Fixture, distance: Int) {
  if not own.has_gutter { return }
  start = own.shape.point(fixture.at)
  var seats = List<(Bool, Int, Seat)>()
  for index, face in house.plan.faces {
    if face.height != own.height { continue }
    for site in sites_on(house, index, fixture.part) {
      for at in site.first..=site.last by grid {
        is_ahead = face.id == own.id and (at - fixture.at) * distance > 0
        point = face.shape.point(at)
        away = (point.x - start.x).abs() + (point.y - start.y).abs()
        seats.push((not is_ahead, away, Seat { face: face.id, at }))
      }
    }
  }

  for (_, _, seat) in seats.sorted_by(it => (it.0, it.1)) {
    if place(edit plan, fixture.id, fixture.part, seat) { return }
  }
}

// Past the ridge, a gable goes on as the end of another face of the same roof.
fn seat_on_wall(plan: Plan, face: Face, fixture: Fixture, at: Int) -> Seat {
  (wall, frontage) = (fixture.wall, face.shape.frontage(fixture.wall))
  if wall != :eave and at > frontage.last {
    roof = Plan { ..plan, faces: plan.faces.filter(other => other.group == face.group) }
    if nearest_seat(roof, fixture.part, frontage.point(at), 0.0) is some(seat) { return seat }
  }

  Seat { face: face.id, at: face.nearest_seat(at, wall: wall), wall }
}

// Returns none if there's no gutter at the seat, nor one that ends there.
fn seat_along(house: House, from: Seat, distance: Int) -> Seat? {
  plan = house.plan
  for gutter in gutters_of(house) {
    eave = gutter.eaves.first_where(
      it => plan.faces[it.face].id == from.face and it.reaches(from.at)
    ) else continue
    wanted = eave.place_of(from.at) + distance
    place = if gutter.is_loop {
      wanted.floor_mod(gutter.length)
    } else {
      wanted.clamp(grid, gutter.length - grid)
    }

    (target, at) = gutter.locate(place)
    return Seat { face: plan.faces[target.face].id, at: target.from + at }
  }

  none
}

spec fn has_new_part(before: Face, after: Face, id: Id, part: Part) -> Bool {
  Face { ..before, fixtures: [] } == Face { ..after, fixtures: [] }
    and before.fixtures.size == after.fixtures.size
    and every order, fixture in before.fixtures {
      after.fixtures[order] == if fixture.id == id { Fixture { ..fixture, part } } else { fixture }
    }
}

pub fn change_part(edit plan: Plan, id: Id, part: Part) {
  claim plan.pavings == old plan.pavings and plan.settings == old plan.settings
  claim plan.faces.size == old plan.faces.size
  claim every index, face in plan.faces { has_new_part((old plan).faces[index], face, id, part) }

  for edit face in plan.faces {
    face.fixtures = face.fixtures.map(it => if it.id == id { Fixture { ..it, part } } else { it })
  }
}

// Leads a downspout's water as near to a point as a pipe can.
pub fn lead_to(edit plan: Plan, id: Id, point: Point) {
  (some(fixture), some(face)) = (plan.fixture(id), plan.face_with(id)) else return
  :downspout(downspout) = fixture.part else return
  lead = Lead {
    along: snap(face.shape.along(point) - fixture.at).clamp(-max_lead, max_lead),
    out: snap(-face.shape.up(point)).clamp(0, max_lead),
  }

  change_part(edit plan, id, :downspout(Downspout { ..downspout, lead }))
}
