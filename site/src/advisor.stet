// Runs the search for suggestions, and keeps what it finds.
import ./document
import ./editor
import ./ranking { ranked }
import ./rules/catchment { survey }
import ./rules/plan { Plan }
import ./rules/storm { storm_over }
import ./rules/suggestions { Advice, best_advice, pipe_advice, searches, soaking }

pub const letters: List<Text> = ["A", "B", "C"]

// A plan that's full of problems has far more searches than anyone would wait for.
const enough_searches = 10

data Found { plan: Plan, advice: List<Advice> }

pub var is_open = false
var found: Found? = none

// Advice is only offered for the very plan that it was found for. It's none until then.
pub live advice: List<Advice>? = match @found {
  some(latest) if @is_open and latest.plan == document.plan => some(latest.advice)
  else => none
}

pub fn open() { @is_open = true }
pub fn close() { @is_open = false }

task search {
  run while @is_open and not editor.is_dragging
  restart on document.saved

  plan = copy document.saved
  storm = storm_over(plan)
  var offers = List<Advice>()
  for index, search in searches(storm) {
    if index >= enough_searches and offers.size >= letters.size { break }

    // The page gets a turn between searches, so it goes on drawing and answering.
    await sleep(10ms)
    if best_advice(plan, search) is some(offer) { offers.push(offer) }
  }

  // A pipe is far quicker to try than a search, so every one is.
  roofs = survey(storm.house.surfaces)
  for spout in soaking(storm) {
    await sleep(1ms)
    if pipe_advice(storm.house, roofs, spout) is some(offer) { offers.push(offer) }
  }

  offers = ranked(offers)
  offers.truncate(letters.size)
  @found = Found { plan, advice: offers }
}

pub fn accept(index: Size) {
  offer = copy (@advice?.get(index) else return)
  document.commit(offer.suggestion.house.plan)
  editor.select(offer.suggestion.id)
  if offer.left.is_empty() { close() }
}
