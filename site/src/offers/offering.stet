// Whether offers are asked for, and those that have been found for the plan that's open.
import ../document
import ../editor
import ../rules/plan { Plan }
import ./gathering { offers_for }
import ./ranking { Offer }

pub const letters: List<Text> = ["A", "B", "C"]

data Found { plan: Plan, offers: List<Offer> }

pub var is_open = false
var found: Found? = none

// Offers are only shown for the very plan that they were found for. This is none until then.
pub live offers: List<Offer>? = match @found {
  some(latest) if @is_open and latest.plan == document.plan => some(latest.offers)
  else => none
}

pub fn open() { @is_open = true }
pub fn close() { @is_open = false }

task search {
  run while @is_open and not editor.is_dragging
  restart on document.saved

  plan = copy document.saved
  best = await offers_for(plan, wanted: letters.size)
  @found = Found { plan, offers: best }
}

pub fn accept(index: Size) {
  offer = copy (@offers?.get(index) else return)
  document.commit(offer.placement.house.plan)
  editor.select(offer.placement.id)
  if offer.left.is_empty() { close() }
}
