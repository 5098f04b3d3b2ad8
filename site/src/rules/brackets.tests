import ./gutters { gutters_of }
import ./plan { Plan }
import ./samples {
  FaceRecipe, downspout, fitted, generated_plan, high_point, hip_roof, lean_to, plan_of,
}

fn listed(plan: Plan, eave: Size) -> Text {
  gutter = gutters_of(House(plan))[0]
  brackets_on(gutter, gutter.eaves[eave], 80).map(it => "{it.at}:{it.depth}").join(" ")
}

test "brackets are spread evenly on each side of the outlet" {
  plan = plan_of([fitted(lean_to(1, 0, 0, 500, 200, 250), [downspout(2, 400)])])
  expect listed(plan, 0) == "10:0 88:3 166:5 244:7 322:10 400:12 445:11 490:9"
}

test "the fall carries on round a corner" {
  var faces = hip_roof()
  faces[0] = fitted(faces[0], [downspout(9, 500)])

  // The stretches are 16 m long, so the outlet is 48 mm down, and the east eave is 5 to 11 m away.
  expect listed(plan_of(faces), 1) == "10:33 82:31 155:28 227:26 300:24 372:22 445:20 517:17 590:15"
}

test "a downspout that was saved on top of another, or of a high point, keeps the lowest bracket" {
  other = each(downspout(3, 490), high_point(3, 490))
  plan = plan_of([fitted(lean_to(1, 0, 0, 500, 200, 250), [downspout(2, 490), other])])
  expect listed(plan, 0) == "10:0 90:3 170:5 250:8 330:10 410:13 490:15"
}

test "so does one that's under the high point where a loop begins" {
  var faces = hip_roof()
  faces[0] = fitted(faces[0], [downspout(9, 990), high_point(8, 990), downspout(7, 590)])
  expect listed(plan_of(faces), 0).ends_with("790:0 856:2 923:4 990:6")
}

test "no gap is wider than the spacing" (recipes: List<FaceRecipe>, spacing: Spacing) {
  for gutter in gutters_of(House(generated_plan(recipes))) {
    for eave in gutter.eaves {
      places = brackets_on(gutter, eave, spacing).map(bracket => bracket.at)
      expect places.first() == 10 and places.last() == eave.length - 10
      for index in 1..places.size { expect 0 < places[index] - places[index - 1] <= spacing }
    }
  }
}
