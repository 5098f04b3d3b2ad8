import ./examples { Example }
import ./model { Water, water_on }
import ./plan { Downspout, Face, Lead }
import ./samples {
  FaceRecipe, Few, RoofRecipe, Several, Tweak, WingRecipe, downspout, fitted, generated_house,
  generated_plan, generated_wings, high_point, hip_roof, lean_to, plan_of, tweaked,
}
import ./wiring { centiliter }

// The samples' rain makes a hundredth of a liter a second the same as a square meter of roof.
fn square_meters(flows: [Int]) -> List<F64> { flows.map(flow => F64(flow) / F64(centiliter)) }

fn spout_loads(storm: Storm) -> List<F64> { square_meters(storm.spouts.map(flow => flow.load)) }

// By overflow, by drip, and then by each downspout.
fn landed(storm: Storm, face: Size) -> List<F64> {
  square_meters(storm.accounts[face].landed.map(flow => Int(flow)))
}

// Roofs of 20, 10 and 5 square meters, each of which spills onto the next.
fn cascade() -> List<Face> {
  [
    fitted(lean_to(1, 0, 0, 500, 400, 700), [downspout(11, 100)]),
    fitted(lean_to(2, 0, 200, 500, 200, 500), [downspout(12, 400)]),
    fitted(lean_to(3, 0, 300, 500, 100, 300), [downspout(13, 10)]),
  ]
}

test "moving a high point redivides the rain" {
  face = lean_to(1, 0, 0, 1000, 400, 250)
  spouts = [downspout(2, 100), downspout(3, 900)]
  expect spout_loads(storm_over(plan_of([fitted(face, spouts)]))) == [20.0, 20.0]
  expect spout_loads(storm_over(plan_of([fitted(face, spouts + [high_point(4, 300)])])))
    == [12.0, 28.0]
}

test "water that crosses two lower roofs loads each, and lands once" {
  storm = storm_over(plan_of(cascade()))
  expect spout_loads(storm) == [20.0, 30.0, 35.0]
  expect landed(storm, 0) == [0.0, 0.0, 0.0, 0.0, 20.0]
  expect square_meters([storm.rain(), storm.landed(4)]) == [35.0, 35.0]
}

test "a gutter overflows from where it's full, onto the roof below" {
  var faces = cascade()
  faces[1].capacity = 25
  storm = storm_over(plan_of(faces))

  // The first 4 m take the upper roof's 20 and their own 8. They're full after 2.5 m.
  flow = storm.gutters[1].stretches[0]
  expect square_meters([flow.load, flow.overflow]) == [28.0, 3.0]
  expect storm.steps[1].find_where(step => step.spilled > 0) == 25
  expect spout_loads(storm) == [20.0, 27.0, 35.0]
}

test "a downspout that's too small overflows" {
  var plan = plan_of(cascade())
  plan.settings.downspout_capacity = 31
  storm = storm_over(plan)
  expect square_meters(storm.spouts.map(flow => flow.overflow)) == [0.0, 0.0, 4.0]
  expect square_meters([storm.landed(0), storm.landed(4)]) == [4.0, 31.0]
}

test "a bare eave drips partly onto a lower roof and partly onto the ground" {
  upper = Face {
    ..fitted(lean_to(1, 0, 0, 500, 400, 700), [downspout(11, 100)]),
    has_gutter: false,
  }

  lower = fitted(lean_to(2, 0, 200, 200, 200, 500), [downspout(12, 100)])
  expect landed(storm_over(plan_of([upper, lower])), 0) == [0.0, 12.0, 8.0]
}

test "a drain or a pipe takes water past the roof below" {
  var faces = cascade()
  faces[0].fixtures[0].part = :downspout(Downspout { number: 11, is_drained: true })
  expect spout_loads(storm_over(plan_of(faces))) == [20.0, 10.0, 15.0]
  faces[0].fixtures[0].part = :downspout(Downspout { number: 11, lead: Lead { out: 200 } })
  expect spout_loads(storm_over(plan_of(faces))) == [20.0, 10.0, 35.0]
}

test "a stretch that turns a corner carries less" {
  var faces = hip_roof()
  faces[0] = fitted(faces[0], [downspout(9, 200), high_point(8, 500)])
  flows = storm_over(plan_of(faces)).gutters[0].stretches
  expect square_meters(flows.map(flow => Int(flow.capacity))) == [76.5, 90.0]
  expect square_meters(flows.map(flow => flow.load)) == [51.5, 8.5]
}

test "a gutter with no downspout loses everything" {
  expect landed(storm_over(plan_of([lean_to(1, 0, 0, 500, 400, 700)])), 0) == [20.0, 0.0]
}

test "the largest plan in the heaviest rain stays in range" {
  faces = List.filled_by(plan.max_faces, index => {
    var face = lean_to(index, index / 8 * 4000, index % 8 * 4000 - 16_000, 4000, 4000, 2000 - index)
    fitted(Face { ..face, capacity: 2000 }, [downspout(100 + index, 10)])
  })

  liters_an_hour = 40 * 1600 * 300
  expect storm_over(plan_of(faces, rainfall: 300)).rain() * 36 == liters_an_hour * centiliter
}

// This adds up what the page shows on the eaves and the downspouts, and not the accounts.
test "what's shown leaving the roofs is all the rain" (recipes: List<FaceRecipe>) {
  plan = generated_plan(recipes)
  storm = storm_over(plan)
  roofs = survey(storm.house.surfaces)
  var total = 0
  for face, steps in storm.steps {
    for index, step in steps {
      if roofs.below[face][index] is none { total += step.spilled }
    }
  }

  for flow in storm.spouts {
    if flow.spout.landing is not :roof(_) { total += flow.load - flow.overflow }
    if roofs.below[flow.spout.face][flow.spout.at / 10] is none { total += flow.overflow }
  }

  expect total == storm.rain()
}

fn expect_the_models_water(plan: Plan) {
  storm = storm_over(plan)
  var shown = Water { steps: storm.steps.map(steps => steps.map(it => (it.passed, it.spilled))) }
  for number, gutter in storm.gutters {
    for order, flow in gutter.stretches {
      shown.stretches[(number, order)] = (flow.load, flow.overflow)
    }
  }

  for flow in storm.spouts { shown.spouts[flow.spout.id] = (flow.load, flow.overflow) }
  for index, exit in storm.exits {
    match exit {
      :overflow => shown.overflowed = storm.landed(index)
      :drip => shown.dripped = storm.landed(index)
      :downspout(id) => shown.let_out[id] = storm.landed(index)
    }
  }

  expect shown == water_on(storm.house, gutters_of(House(plan)))
}

test "every load and overflow is the slow model's" (recipes: List<FaceRecipe>, bore: Few) {
  var plan = generated_plan(recipes)
  plan.settings.downspout_capacity = 10 + bore * bore * 5
  expect_the_models_water(plan)
}

test "the same holds round corners and loops" (recipes: List<RoofRecipe>, bore: Few) {
  var plan = generated_house(recipes, rainfall: 300)
  plan.settings.downspout_capacity = 10 + bore * bore * 5
  expect_the_models_water(plan)
}

test "and down the valleys of joined roofs" (recipe: WingRecipe, bore: Few) {
  var plan = generated_wings(recipe)
  plan.settings.downspout_capacity = 10 + bore * bore * 5
  expect_the_models_water(plan)
}

test "and for the examples, in any rain" (example: Example, rainfall: plan.Rainfall) {
  var plan = example.plan()
  plan.settings.rainfall = rainfall
  expect_the_models_water(plan)
}

test "doors and windows change no flow" (recipes: List<RoofRecipe>) {
  plan = generated_house(recipes)
  var bare = copy plan
  for edit face in bare.faces {
    face.fixtures.retain(fixture => fixture.part is not :opening(_))
  }

  storm = storm_over(plan)
  expect Storm { ..storm_over(bare), house: storm.house } == storm
}

test "a storm adds up on joined roofs, however their faces have been changed" (
  recipe: WingRecipe,
  tweaks: List<(Several, Tweak)>,
) {
  storm = storm_over(tweaked(generated_wings(recipe), tweaks))
  expect List.filled_by(storm.exits.size, exit => storm.landed(exit)).sum() == storm.rain()
}
