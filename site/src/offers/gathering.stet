// Runs every search that a plan calls for. The page and the tests both get their offers from here.
//
// It sleeps before each search, so that the page goes on drawing and answering.
import ../rules/catchment { survey }
import ../rules/plan { Plan }
import ../rules/storm { Storm, storm_over }
import ./moves { best_move, searches }
import ./piping { pipe_offer, soaking }
import ./ranking { Offer, ranked }

// A plan that's full of problems has far more searches than anyone would wait for.
const enough_searches = 10

// The offers for a plan, with the best first. If only a few are `wanted`, it may not run every
// search.
pub fn offers_for(plan: Plan, wanted: Size? = none) -> List<Offer> {
  storm = storm_over(plan)
  moves = await gather_moves(storm, wanted: wanted)
  pipes = await gather_pipes(storm)
  var offers = ranked(moves + pipes)
  if wanted is some(count) { offers.truncate(count) }
  offers
}

pub fn gather_moves(storm: Storm, wanted: Size? = none) -> List<Offer> {
  var offers = List<Offer>()
  for index, search in searches(storm) {
    if wanted is some(count) and offers.size >= count and index >= enough_searches { break }

    await sleep(10ms)
    if best_move(storm.house.plan, search) is some(offer) { offers.push(offer) }
  }

  offers
}

// A pipe is far quicker to try than a move, so every one is.
pub fn gather_pipes(storm: Storm) -> List<Offer> {
  roofs = survey(storm.house.surfaces)
  var offers = List<Offer>()
  for spout in soaking(storm) {
    await sleep(1ms)
    if pipe_offer(storm.house, roofs, spout) is some(offer) { offers.push(offer) }
  }

  offers
}
