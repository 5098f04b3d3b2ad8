// The search for a pipe that takes a downspout's water off a path.
import ../rules/catchment { Survey }
import ../rules/fixtures { differ_only_in_pipe }
import ../rules/house { House }
import ../rules/pipes { shortest_pipe }
import ../rules/placement { lay_pipe }
import ../rules/problems { problems_of }
import ../rules/storm { Storm }
import ../rules/wiring { Spout }
import ./ranking { Offer, weighed }

// The downspouts that soak a path, each of them once.
pub fn soaking(storm: Storm) -> List<Spout> {
  ids = Set.of(
    problems_of(storm).filter(it => it.trouble is :soaks(..)).filter_map(it => it.spout())
  )
  storm.spouts.map(flow => flow.spout).filter(spout => ids.has(spout.id))
}

// The shortest pipe that keeps every path dry, for a downspout that soaks one. There's none for one
// that passes a door or a window or comes down indoors, since a pipe would leave it there.
pub fn pipe_offer(house: House, roofs: Survey, spout: Spout) -> Offer? {
  claim if result is some(offer) {
    made = offer.placement
    made.id == spout.id
      and made.pipe is not none
      and differ_only_in_pipe(house.plan, made.house.plan, spout.id)
  }

  pipe = try shortest_pipe(house.plan.faces[spout.face], spout.at, house)
  weighed(try lay_pipe(house.plan, spout, pipe), roofs, false)
}
