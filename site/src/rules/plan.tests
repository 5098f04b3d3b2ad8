import ./samples { FaceRecipe, downspout, fitted, generated_plan, lean_to, plan_of }

test "a plan reads back as it was saved" (recipes: List<FaceRecipe>) {
  plan = generated_plan(recipes)
  expect read_plan(json.encode(plan)) == plan
}

test "a saved plan that makes no sense is refused" {
  saved = json.encode(plan_of([fitted(lean_to(1, 0, 0, 400, 200, 250), [downspout(2, 120)])]))
  expect read_plan(saved) is not none
  expect read_plan(saved.replace(`"at":120`, `"at":400`)) is none
  expect read_plan(saved.replace(`"at":120`, `"at":125`)) is none
  expect read_plan(saved.replace(`"id":2`, `"id":1`)) is none
  expect read_plan("\{}") is none
}

test "a roof rises with its pitch" {
  face = Face { ..lean_to(1, 0, 0, 400, 200, 250), pitch: 45 }
  expect face.height_at(Point { x: 50, y: -120 }) == 370
}
