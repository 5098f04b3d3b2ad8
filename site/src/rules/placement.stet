// Looks for one downspout to move, to add or to pipe away that would make a plan better.
//
// The search is only a heuristic. Whatever it comes up with has to become a Placement, and that
// type is what keeps it outdoors, and away from the doors and windows.
import ./catchment { Strip, Survey, drip_point, strip_below, survey }
import ./clearance { misses_every_opening, opening_behind }
import ./fixtures {
  Seat, change_part, differ_only_in, differ_only_in_pipe, is_at, is_placed, place, unused_number,
}
import ./geometry { Point, grid }
import ./gutters { Gutter }
import ./house { House, Piece, has_gutter_at }
import ./indoors { are_under_higher, is_indoors, roof_over }
import ./pipes {
  Pipe, can_lay, is_fit, lands_dry, misses_every_doorstep, misses_every_roof, shortest_pipe,
  spot_along,
}
import ./plan { Downspout, Face, Id, Lead, Plan }
import ./problems { Problem, problems_of, splash_radius }
import ./storm { Storm, storm_over, surveyed_storm }
import ./wiring { Spout, centiliter }

// How many places along a gutter are tried before the search closes in on the best of them.
const first_tries = 40

// A new downspout has to be worth this much more than a moved one.
const cost_of_adding = 2000

// A downspout that's indoors, or has no gutter, is worse than all the water that a plan can spill.
const harm_indoors = 1_000_000_000

// A place that only hides a problem is the last resort, for a downspout that has nowhere else to
// go.
const cost_of_hiding = harm_indoors

// `house` has the whole plan with the offer taken, and `id` is the downspout that it places.
// If it has a `pipe`, that's all that it changes, and the downspout was at its seat already.
pub type Placement {
  pub readonly house: House,
  pub readonly id: Id,
  pub readonly number: Id,
  pub readonly seat: Seat,
  pub readonly pipe: Pipe?,
}
  // It really is a downspout, with no drain and no other pipe, and it's on a gutter at its seat.
  claim is_placed(@house.plan, @id, :downspout(piped(@number, @pipe)), @seat)
  claim any face in @house.plan.faces { face.id == @seat.face }
  claim every index, face in @house.plan.faces {
    face.id != @seat.face or has_gutter_at(@house, index, @seat.at)
  }
  claim every face in @house.plan.faces {
    every fixture in face.fixtures {
      fixture.id != @id or misses_every_opening(face, fixture.at, piped(@number, @pipe), @house)
    }
  }
  claim every face in @house.plan.faces {
    every fixture in face.fixtures {
      fixture.id != @id or not is_indoors(face, fixture.at, 0, @house.surfaces, false)
    }
  }
  claim every face in @house.plan.faces {
    if face.id == @seat.face and @pipe is some(pipe) { lands_dry(pipe, face, @seat.at, @house) }
  }
  claim every face in @house.plan.faces {
    if face.id == @seat.face and @pipe is some(pipe) {
      misses_every_doorstep(pipe, face, @seat.at, @house)
        and misses_every_roof(pipe, face, @seat.at, @house)
    }
  }

// Once a pipe is taken, no problem says that its downspout soaks a path.
pub proof fn a_pipe_soaks_no_path(made: Placement) {
  claim if made.pipe is not none
      and storm_over(made.house.plan) returns storm
      and problems_of(storm) returns problems {
    every problem in problems {
      not (problem.trouble is :soaks(spout, _) and spout.id == made.id)
    }
  }

  // In the storm, the downspout lets its water go at the end of that pipe.
  prove if made.pipe is some(pipe) and storm_over(made.house.plan) returns storm {
    every flow in storm.spouts {
      (spout, face) = (flow.spout, made.house.plan.faces[flow.spout.face])
      spout.id != made.id
        or face.id == made.seat.face
          and (spout.mouth.x, spout.mouth.y)
            == spot_along(pipe.way, pipe.length, face, made.seat.at)
    }
  }
}

fn piped(number: Id, pipe: Pipe?) -> Downspout {
  Downspout { number, lead: pipe?.lead() else Lead {} }
}

fn hang_at(before: Plan, id: Id, number: Id, seat: Seat) -> Placement? {
  claim if result is some(made) {
    (made.id, made.number, made.seat) == (id, number, seat)
      and made.pipe is none
      and differ_only_in(before, made.house.plan, id)
  }

  var plan = before
  if not place(edit plan, id, :downspout(Downspout { number }), seat) { return none }
  checked(plan, id, number, seat, none)
}

// The pipe is laid as the inspector lays one. Placing the downspout again could be refused, or put
// it in another order, where an old plan has two in one place.
fn lay_pipe(before: Plan, spout: Spout, pipe: Pipe) -> Placement? {
  require not spout.downspout.is_drained
  claim if result is some(made) {
    made.id == spout.id
      and made.pipe == pipe
      and differ_only_in_pipe(before, made.house.plan, spout.id)
  }

  (number, seat) =
    (spout.downspout.number, Seat { face: before.faces[spout.face].id, at: spout.at })
  if not is_at(before, spout.id, :downspout(spout.downspout), seat) {
    panic("a downspout has an id of its own")
  }

  var plan = before
  change_part(edit plan, spout.id, :downspout(piped(number, pipe)))
  checked(plan, spout.id, number, seat, pipe)
}

// This is the only way to make a Placement.
fn checked(take plan: Plan, id: Id, number: Id, seat: Seat, pipe: Pipe?) -> Placement? {
  proved require is_placed(plan, id, :downspout(piped(number, pipe)), seat)
  proved require any face in plan.faces { face.id == seat.face }
  claim if result is some(made) {
    (made.id, made.number, made.seat, made.pipe) == (id, number, seat, pipe)
      and made.house.plan == plan
  }

  house = House(plan)
  for index, face in house.plan.faces {
    invariant every done, other in house.plan.faces[..index] {
      other.id != seat.face
        or has_gutter_at(house, done, seat.at)
          and misses_every_opening(other, seat.at, piped(number, pipe), house)
          and not is_indoors(other, seat.at, 0, house.surfaces, false)
          and if pipe is some(laid) { is_fit(laid, other, seat.at, house) }
    }

    if face.id != seat.face { continue }
    if not house.has_gutter(index, seat.at) or not is_clear(face, seat.at, house, pipe: pipe) {
      return none
    }
  }

  Placement { house, id, number, seat, pipe }
}

// Whether a downspout with no drain can go here, with this pipe or none.
fn is_clear(face: Face, at: Int, house: House, pipe: Pipe? = none) -> Bool {
  opening_behind(face, at, piped(0, pipe), house) is none
    and roof_over(face, at, 0, house.surfaces) is none
    and if pipe is some(laid) { can_lay(laid, face, at, house) } else { true }
}

// One downspout, old or new, to try along one gutter. An old one's drain and pipe stay behind,
// since there may be no room for them in the new place.
pub data Search { id: Id, number: Id, gutter: Gutter, is_new: Bool }

// A placement with the problems that it would leave, and the water that would then reach the
// ground as overflow. A lower `cost` is better.
pub data Offer {
  placement: Placement,
  is_new: Bool,
  left: List<Problem>,
  ground_overflow: Int,
  cost: Int,
}

// It's worth adding a downspout to a gutter that has a problem, or moving one that's on that gutter
// or pours into it. One that goes into a drain stays there, unless it's in the way or indoors.
// Those that are indoors or have no gutter come first, since the page may not get to every search.
pub fn searches(storm: Storm) -> List<Search> {
  (plan, problems) = (storm.house.plan, problems_of(storm))
  on_gutters = problems.filter(it => it.trouble is not :no_gutter(..) | :unjoined(..))
  gutters = storm.gutters.map(flow => flow.gutter)
  troubled = gutters.filter(gutter => on_gutters.any(it => gutter.is_at(it.face, it.at)))

  urgent = problems.filter(it => it.is_urgent()).filter_map(it => it.spout())
  var found = troubled.map(gutter => {
    Search { id: plan.fresh_id(), number: unused_number(plan), gutter, is_new: true }
  })

  for flow in storm.spouts {
    spout = flow.spout
    is_involved = troubled.any(gutter => {
      gutter.is_at(spout.face, spout.at)
        or spout.landing is :roof(strip) and drains(gutter, strip, storm.house)
    })

    is_in_the_way = problems.any(it => it.trouble is :blocks(other, _) and other.id == spout.id)
    may_move = not spout.downspout.is_drained or is_in_the_way or urgent.has(spout.id)
    if not (is_involved and may_move) { continue }

    gutter = storm.gutter_at(spout.face, spout.at)?.gutter else panic("a downspout is on a gutter")
    found.push(Search { id: spout.id, number: spout.downspout.number, gutter, is_new: false })
  }

  for problem in problems {
    :no_gutter(id, downspout) = problem.trouble else continue
    for gutter in gutters.filter(it => is_by_a_join_of(problem.face, it, storm.house)) {
      found.push(Search { id, number: downspout.number, gutter, is_new: false })
    }
  }

  found.sorted_by(search => (not urgent.has(search.id), search.gutter.eaves[0].face))
}

// Whether a gutter gets a strip's water, which may be by way of a valley.
fn drains(gutter: Gutter, strip: Strip, house: House) -> Bool {
  last = house.surfaces[strip.face].gap_at(strip.index * grid)?.foot else strip
  gutter.is_at(last.face, last.index * grid)
}

// Whether a gutter is on a wing or on the face that it meets, in a join that cut this face.
fn is_by_a_join_of(face: Size, gutter: Gutter, house: House) -> Bool {
  house.joins.any(join => {
    faces = join.wing.faces + [join.face]
    faces.has(face) and faces.any(other => gutter.is_on(other))
  })
}

// The offer is about the search's downspout, and leaves every roof, door and window as it was.
spec fn answers(offer: Offer, plan: Plan, search: Search) -> Bool {
  made = offer.placement
  made.id == search.id
    and made.number == search.number
    and made.pipe is none
    and differ_only_in(plan, made.house.plan, made.id)
}

// The best place that a search finds, or none if that's no better than the plan as it is.
pub fn best_move(plan: Plan, search: Search) -> Offer? {
  claim if result is some(offer) { answers(offer, plan, search) }

  house = House(plan)
  seats = clear_seats(house, search.gutter)
  if seats.is_empty() { return none }

  roofs = survey(house.surfaces)
  stride = max(1, seats.size / first_tries)
  outfalls = seats.map(seat => outfall(house, seat))
  var spread = List<Seat>()
  for index, seat in seats {
    // Each change in what's below is tried, so that a narrow gap there isn't stepped over.
    is_sampled = index % stride == 0 or outfalls[index] != outfalls[index - 1]
    if is_sampled or corner_distance(house, seat) <= 2 * grid { spread.push(seat) }
  }

  rough = try cheapest(plan, roofs, search, spread)
  middle = seats.find(rough.placement.seat) else panic("it was chosen from these")
  nearby = seats[max(0, middle - stride)..min(seats.size, middle + stride + 1)]
  best = try cheapest(plan, roofs, search, nearby)
  if harm(best.left) < harm(problems_of(surveyed_storm(house, roofs))) { best } else { none }
}

// What a downspout would empty onto: a face, by its position, or the ground beside so many paths.
type Outfall = roof(Size) | ground(paths: Int)

fn outfall(house: House, seat: Seat) -> Outfall {
  face = house.plan.face(seat.face) else panic("a seat is on a face")
  mouth = drip_point(face.shape, seat.at)
  if strip_below(house.surfaces, mouth, face.height) is some(strip) { return :roof(strip.face) }
  :ground(house.plan.pavings.count(paving => paving.box().is_within(splash_radius, mouth)))
}

// Leaving out the places that aren't clear first means that a narrow gap isn't stepped over.
fn clear_seats(house: House, gutter: Gutter) -> List<Seat> {
  var seats = List<Seat>()
  for eave in gutter.eaves {
    face = house.plan.faces[eave.face]
    for at in eave.from + grid..eave.from + eave.length by grid {
      if is_clear(face, at, house) { seats.push(Seat { face: face.id, at }) }
    }
  }

  seats
}

fn cheapest(plan: Plan, roofs: Survey, search: Search, seats: [Seat]) -> Offer? {
  claim if result is some(offer) { answers(offer, plan, search) }

  tried = seats.filter_map(seat => try_seat(plan, roofs, search, seat))
  tried.min_by(offer => offer.cost)
}

fn try_seat(before: Plan, roofs: Survey, search: Search, seat: Seat) -> Offer? {
  claim if result is some(offer) { answers(offer, before, search) }

  weighed(try hang_at(before, search.id, search.number, seat), roofs, search.is_new)
}

// The downspouts that soak a path, each of them once.
pub fn soaking(storm: Storm) -> List<Spout> {
  ids = Set.of(
    problems_of(storm).filter(it => it.trouble is :soaks(..)).filter_map(it => it.spout())
  )
  storm.spouts.map(flow => flow.spout).filter(spout => ids.has(spout.id))
}

// The shortest pipe that keeps every path dry, for a downspout that soaks one. There's none for one
// that passes a door or a window or comes down indoors, since a pipe would leave it there.
pub fn pipe_offer(house: House, roofs: Survey, spout: Spout) -> Offer? {
  claim if result is some(offer) {
    made = offer.placement
    made.id == spout.id
      and made.pipe is not none
      and differ_only_in_pipe(house.plan, made.house.plan, spout.id)
  }

  pipe = try shortest_pipe(house.plan.faces[spout.face], spout.at, house)
  weighed(try lay_pipe(house.plan, spout, pipe), roofs, false)
}

fn weighed(take placement: Placement, roofs: Survey, is_new: Bool) -> Offer {
  claim result.placement == placement

  storm = surveyed_storm(placement.house, roofs)
  left = problems_of(storm)

  // Among places that mend as much, it prefers room to spare, and then a pipe near a corner.
  taste = fullness(storm) + min(corner_distance(placement.house, placement.seat), 200) / grid
  var cost = harm(left) * 100 + taste
  if is_new { cost += cost_of_adding }
  if placement.pipe is none and is_just_past_a_roof(placement.id, storm) { cost += cost_of_hiding }

  Offer { placement, is_new, left, ground_overflow: storm.ground_overflow(), cost }
}

// A stretch to a downspout at the far wall of a higher roof only ends under it, so it isn't listed
// as running through. But the gutter beyond that roof would be no better off.
fn is_just_past_a_roof(id: Id, storm: Storm) -> Bool {
  storm.gutters.any(gutter => gutter.stretches.any(flow => {
    if flow.stretch.outlet() != id { return false }
    under = are_under_higher(flow.strips, storm.house.plan.faces, storm.house.surfaces)
    under.last() == true and under.has(false)
  }))
}

// Water over the edge is the worst of the problems outdoors, and more of it is worse.
fn harm(problems: [Problem]) -> Int {
  problems.sum(problem => match problem.trouble {
    :comes_down_inside(..) | :empties_inside(..) | :no_gutter(..) => harm_indoors
    :overflows(flow) => 100 + 4 * flow.overflow / centiliter
    :no_outlet(flow) => 300 + 4 * flow.overflow / centiliter
    :backs_up(flow) => 100 + 4 * flow.overflow / centiliter
    :too_flat(flow) => 50 + flow.stretch.length() / 100
    :blocks(..) => 80
    :runs_through(..) | :soaks(..) | :drips_on(_) => 50
    :unjoined(..) => 0
  })
}

// The sum, over the gutters, of how many percent full each one's fullest stretch is.
fn fullness(storm: Storm) -> Int {
  storm.gutters.sum(gutter => {
    drained = gutter.stretches.filter(flow => flow.capacity > 0)
    drained.map(flow => min(100, flow.load * 100 / flow.capacity)).max() else 0
  })
}

fn corner_distance(house: House, seat: Seat) -> Int {
  piece = piece_under(house, seat)
  min(seat.at - piece.from, piece.to() - seat.at)
}

fn piece_under(house: House, seat: Seat) -> Piece {
  face = house.plan.faces.find_where(it => it.id == seat.face) else panic("a seat is on a face")
  house.piece_at(face, seat.at) else panic("a seat is on a gutter")
}

pub fn Placement.piece(self) -> Piece {
  claim @house.pieces.has(result) and result.from < @seat.at < result.to()
  claim any fixture in @house.plan.faces[result.face].fixtures {
    fixture.id == @id and fixture.at == @seat.at
  }

  piece_under(@house, @seat)
}

pub fn Placement.face(self) -> Face {
  claim @house.plan.faces.has(result)
  claim any fixture in result.fixtures { fixture.id == @id and fixture.at == @seat.at }

  @house.plan.faces[@piece().face]
}

// Where the downspout would hang, or for a pipe, where its water would land.
pub fn Placement.point(self) -> Point {
  shape = @face().shape
  lead = @pipe?.lead() else return shape.point(@seat.at)
  drip_point(shape, @seat.at + lead.along, out: lead.out)
}
