import ../rules/gutters { gutters_of }
import ../rules/house { House }
import ../rules/model { Water, water_on }
import ../rules/problems { problems_of }
import ../rules/samples { FaceRecipe, Few, generated_plan }
import ../rules/storm { storm_over }
import ./gathering { offers_for }

fn water_in(house: House) -> Water { water_on(house, gutters_of(house)) }

fn spills(water: Water) -> Bool {
  (water.stretches.values() + water.spouts.values()).any(((_, overflow)) => overflow > 0)
}

test "an offer gives the slow model's overflow at the ground, if that's less than now" (
  recipes: List<FaceRecipe>,
  bore: Few,
) {
  var plan = generated_plan(recipes[..min(recipes.size, 3)])
  plan.settings.downspout_capacity = 10 + bore * bore * 5
  storm = storm_over(plan)
  now = water_in(storm.house)
  for offer in offers_for(plan) {
    (then, said) = (water_in(offer.placement.house), relief(storm, problems_of(storm), offer))
    if spills(now) and not spills(then) {
      expect said == "Stops the overflow."
    } else if then.overflowed < now.overflowed {
      expect said == "Cuts the overflow at the ground to {flow(then.overflowed)}."
    } else {
      expect said is none
    }
  }
}
