// Runs the search for offers, and keeps what it finds.
import ../document
import ../editor
import ../rules/catchment { survey }
import ../rules/plan { Plan }
import ../rules/storm { storm_over }
import ./moves { best_move, searches }
import ./piping { pipe_offer, soaking }
import ./ranking { Offer, ranked }

pub const letters: List<Text> = ["A", "B", "C"]

// A plan that's full of problems has far more searches than anyone would wait for.
const enough_searches = 10

data Found { plan: Plan, offers: List<Offer> }

pub var is_open = false
var found: Found? = none

// Offers are only shown for the very plan that they were found for. This is none until then.
pub live offers: List<Offer>? = match @found {
  some(latest) if @is_open and latest.plan == document.plan => some(latest.offers)
  else => none
}

pub fn open() { @is_open = true }
pub fn close() { @is_open = false }

task search {
  run while @is_open and not editor.is_dragging
  restart on document.saved

  plan = copy document.saved
  storm = storm_over(plan)
  var gathered = List<Offer>()
  for index, search in searches(storm) {
    if index >= enough_searches and gathered.size >= letters.size { break }

    // The page gets a turn between searches, so it goes on drawing and answering.
    await sleep(10ms)
    if best_move(plan, search) is some(offer) { gathered.push(offer) }
  }

  // A pipe is far quicker to try than a search, so every one is.
  roofs = survey(storm.house.surfaces)
  for spout in soaking(storm) {
    await sleep(1ms)
    if pipe_offer(storm.house, roofs, spout) is some(offer) { gathered.push(offer) }
  }

  gathered = ranked(gathered)
  gathered.truncate(letters.size)
  @found = Found { plan, offers: gathered }
}

pub fn accept(index: Size) {
  offer = copy (@offers?.get(index) else return)
  document.commit(offer.placement.house.plan)
  editor.select(offer.placement.id)
  if offer.left.is_empty() { close() }
}
