// The search for a place where one downspout would help. Adding a new one counts as a move too.
import ../rules/catchment { Strip, Survey, strip_below, survey }
import ../rules/fixtures { Seat, differ_only_in, unused_number }
import ../rules/geometry { grid }
import ../rules/gutters { Gutter }
import ../rules/house { House }
import ../rules/landing { drip_point, foot_of, splashes }
import ../rules/placement { corner_distance, hang_at, is_clear }
import ../rules/plan { Id, Plan }
import ../rules/problems { problems_of }
import ../rules/storm { Storm, surveyed_storm }
import ./ranking { Offer, harm, weighed }

// How many places along a gutter are tried before the search closes in on the best of them.
const first_tries = 40

// One downspout, old or new, to try along one gutter. An old one's drain and pipe stay behind,
// since there may be no room for them in the new place.
pub data Search { id: Id, number: Id, gutter: Gutter, is_new: Bool }

// It's worth adding a downspout to a gutter that has a problem, or moving one that's on that gutter
// or pours into it. One that goes into a drain stays there, unless it's in the way or indoors.
// Those that are indoors or have no gutter come first, since the page may not get to every search.
pub fn searches(storm: Storm) -> List<Search> {
  (plan, problems) = (storm.house.plan, problems_of(storm))
  on_gutters = problems.filter(it => it.trouble is not :no_gutter(..) | :unjoined(..))
  gutters = storm.gutters.map(flow => flow.gutter)
  troubled = gutters.filter(gutter => on_gutters.any(it => gutter.is_at(it.face, it.at)))

  urgent = problems.filter(it => it.is_urgent()).filter_map(it => it.spout())
  var found = troubled.map(gutter => {
    Search { id: plan.fresh_id(), number: unused_number(plan), gutter, is_new: true }
  })

  for flow in storm.spouts {
    spout = flow.spout
    is_involved = troubled.any(gutter => {
      gutter.is_at(spout.face, spout.at)
        or spout.landing is :roof(strip) and drains(gutter, strip, storm.house)
    })

    is_in_the_way = problems.any(it => it.trouble is :blocks(other, _) and other.id == spout.id)
    may_move = not spout.downspout.is_drained or is_in_the_way or urgent.has(spout.id)
    if not (is_involved and may_move) { continue }

    gutter = storm.gutter_at(spout.face, spout.at)?.gutter else panic("a downspout is on a gutter")
    found.push(Search { id: spout.id, number: spout.downspout.number, gutter, is_new: false })
  }

  for problem in problems {
    :no_gutter(id, downspout) = problem.trouble else continue
    for gutter in gutters.filter(it => is_by_a_join_of(problem.face, it, storm.house)) {
      found.push(Search { id, number: downspout.number, gutter, is_new: false })
    }
  }

  found.sorted_by(search => (not urgent.has(search.id), search.gutter.eaves[0].face))
}

// Whether a gutter gets a strip's water, which may be by way of a valley.
fn drains(gutter: Gutter, strip: Strip, house: House) -> Bool {
  last = foot_of(house.surfaces, strip)
  gutter.is_at(last.face, last.index * grid)
}

// Whether a gutter is on a wing or on the face that it meets, in a join that cut this face.
fn is_by_a_join_of(face: Size, gutter: Gutter, house: House) -> Bool {
  house.joins.any(join => {
    faces = join.wing.faces + [join.face]
    faces.has(face) and faces.any(other => gutter.is_on(other))
  })
}

// The offer is about the search's downspout, and leaves every roof, door and window as it was.
spec fn answers(offer: Offer, plan: Plan, search: Search) -> Bool {
  made = offer.placement
  made.id == search.id
    and made.number == search.number
    and made.pipe is none
    and differ_only_in(plan, made.house.plan, made.id)
}

// The best place that a search finds, or none if that's no better than the plan as it is.
pub fn best_move(plan: Plan, search: Search) -> Offer? {
  claim if result is some(offer) { answers(offer, plan, search) }

  house = House(plan)
  seats = clear_seats(house, search.gutter)
  if seats.is_empty() { return none }

  roofs = survey(house.surfaces)
  stride = max(1, seats.size / first_tries)
  outfalls = seats.map(seat => outfall(house, seat))
  var spread = List<Seat>()
  for index, seat in seats {
    // Each change in what's below is tried, so that a narrow gap there isn't stepped over.
    is_sampled = index % stride == 0 or outfalls[index] != outfalls[index - 1]
    if is_sampled or corner_distance(house, seat) <= 2 * grid { spread.push(seat) }
  }

  rough = try cheapest(plan, roofs, search, spread)
  middle = seats.find(rough.placement.seat) else panic("it was chosen from these")
  nearby = seats[max(0, middle - stride)..min(seats.size, middle + stride + 1)]
  best = try cheapest(plan, roofs, search, nearby)
  if harm(best.left) < harm(problems_of(surveyed_storm(house, roofs))) { best } else { none }
}

// What a downspout would empty onto: a face, by its position, or the ground beside so many paths.
type Outfall = roof(Size) | ground(paths: Int)

fn outfall(house: House, seat: Seat) -> Outfall {
  face = house.plan.face(seat.face) else panic("a seat is on a face")
  mouth = drip_point(face.shape, seat.at)
  if strip_below(house.surfaces, mouth, face.height) is some(strip) { return :roof(strip.face) }
  :ground(house.plan.pavings.count(paving => splashes(mouth, paving)))
}

// Leaving out the places that aren't clear first means that a narrow gap isn't stepped over.
fn clear_seats(house: House, gutter: Gutter) -> List<Seat> {
  var seats = List<Seat>()
  for eave in gutter.eaves {
    face = house.plan.faces[eave.face]
    for at in eave.from + grid..eave.from + eave.length by grid {
      if is_clear(face, at, house) { seats.push(Seat { face: face.id, at }) }
    }
  }

  seats
}

fn cheapest(plan: Plan, roofs: Survey, search: Search, seats: [Seat]) -> Offer? {
  claim if result is some(offer) { answers(offer, plan, search) }

  tried = seats.filter_map(seat => try_seat(plan, roofs, search, seat))
  tried.min_by(offer => offer.cost)
}

fn try_seat(before: Plan, roofs: Survey, search: Search, seat: Seat) -> Offer? {
  claim if result is some(offer) { answers(offer, before, search) }

  weighed(try hang_at(before, search.id, search.number, seat), roofs, search.is_new)
}
