// What an offer is worth, and the order of the offers.
//
// An offer comes first if it leaves fewer urgent problems, then if it leaves fewer problems, and
// then if it costs less. The cost also decides which of a search's places is offered.
import ../rules/catchment { Survey }
import ../rules/geometry { grid }
import ../rules/indoors { are_under_higher }
import ../rules/placement { Placement, corner_distance }
import ../rules/plan { Id }
import ../rules/problems { Problem, problems_of }
import ../rules/storm { Storm, surveyed_storm }
import ../rules/wiring { centiliter }
import ../wording { headline }

// A downspout that's indoors, or has no gutter, is worse than all the water that a plan can spill.
const urgent_harm = 1_000_000_000

// A place that only hides a problem is the last resort, for a downspout that has nowhere else to
// go. So it weighs as much as 25,000 L/s of overflow, but far less than an urgent problem.
const hiding_harm = urgent_harm / 100

// Harm is scaled up, so that taste only decides between places that do about as much.
const cost_per_harm = 100

// A new downspout has to be worth this much more than a moved one.
const cost_of_adding = 2000

// A placement with the problems that it would leave, and the water that would then reach the ground
// as overflow. A lower `cost` is better.
pub data Offer {
  placement: Placement,
  is_new: Bool,
  left: List<Problem>,
  ground_overflow: Int,
  cost: Int,
}

pub fn Offer.is_pipe(self) -> Bool { @placement.pipe is not none }

// The best comes first. A pipe goes ahead of a move that does no better, whatever their costs,
// since no gutter has to be rehung for it.
pub fn ranked(offers: [Offer]) -> List<Offer> {
  moves = offers.filter(offer => not offer.is_pipe())
  ranks = offers.map(offer => {
    outdone = moves.filter(move => offer.is_pipe() and does_no_better(move, offer))
    cost = min(offer.cost, outdone.map(move => move.cost).min() else offer.cost)
    (offer.left.count(it => it.is_urgent()), offer.left.size, cost, not offer.is_pipe())
  })

  List
    .filled_by(offers.size, index => index)
    .sorted_by(index => ranks[index])
    .map(index => offers[index])
}

// Only a move of the pipe's own downspout can dry the same path.
fn does_no_better(move: Offer, pipe: Offer) -> Bool {
  move.placement.id == pipe.placement.id
    and leave_the_same(move, pipe)
    and spilled(move) >= spilled(pipe)
}

// Two offers leave the same problems if the owner would be told the same. `Problem.identity` is too
// fine for this, since a move changes the ends of stretches, and may take a downspout to another
// eave.
fn leave_the_same(one: Offer, other: Offer) -> Bool {
  one.headlines_left().sorted() == other.headlines_left().sorted()
}

pub fn Offer.headlines_left(self) -> List<Text> {
  @left.map(problem => headline(@placement.house.plan, problem))
}

fn spilled(offer: Offer) -> Int { offer.left.sum(problem => problem.overflow()) }

// Lets the storm fall on a placement's plan. The survey has to be of that plan's roofs.
pub fn weighed(take placement: Placement, roofs: Survey, is_new: Bool) -> Offer {
  claim result.placement == placement

  storm = surveyed_storm(placement.house, roofs)
  left = problems_of(storm)
  is_hiding = placement.pipe is none and is_just_past_a_roof(placement.id, storm)

  // Among places that mend as much, it prefers room to spare, and then a downspout near a corner.
  taste = fullness(storm) + min(corner_distance(placement.house, placement.seat), 200) / grid
  var cost = harm(left) * cost_per_harm + taste
  if is_hiding { cost += hiding_harm * cost_per_harm }
  if is_new { cost += cost_of_adding }
  Offer { placement, is_new, left, ground_overflow: storm.ground_overflow(), cost }
}

// A stretch to a downspout at the far wall of a higher roof only ends under it, so it isn't listed
// as running through. But the gutter beyond that roof would be no better off.
fn is_just_past_a_roof(id: Id, storm: Storm) -> Bool {
  storm.gutters.any(gutter => gutter.stretches.any(flow => {
    if flow.stretch.outlet() != id { return false }
    under = are_under_higher(flow.strips, storm.house.plan.faces, storm.house.surfaces)
    under.last() == true and under.has(false)
  }))
}

// Water over the edge is the worst of the problems outdoors, and more of it is worse.
pub fn harm(problems: [Problem]) -> Int {
  problems.sum(problem => match problem.trouble {
    :comes_down_inside(..) | :empties_inside(..) | :no_gutter(..) => urgent_harm
    :overflows(flow) => 100 + 4 * flow.overflow / centiliter
    :no_outlet(flow) => 300 + 4 * flow.overflow / centiliter
    :backs_up(flow) => 100 + 4 * flow.overflow / centiliter
    :too_flat(flow) => 50 + flow.stretch.length() / 100
    :blocks(..) => 80
    :runs_through(..) | :soaks(..) | :drips_on(_) => 50
    :unjoined(..) => 0
  })
}

// The sum, over the gutters, of how many percent full each one's fullest stretch is.
fn fullness(storm: Storm) -> Int {
  storm.gutters.sum(gutter => {
    drained = gutter.stretches.filter(flow => flow.capacity > 0)
    drained.map(flow => min(100, flow.load * 100 / flow.capacity)).max() else 0
  })
}
