import ./samples { FaceRecipe, door, downspout, fitted, generated_plan, in_gable, lean_to, plan_of }

test "a plan reads back as it was saved" (recipes: List<FaceRecipe>) {
  plan = generated_plan(recipes)
  expect read_plan(json.encode(plan)) == plan
}

test "a saved plan that makes no sense is refused" {
  saved = json.encode(plan_of([fitted(lean_to(1, 0, 0, 400, 200, 250), [downspout(2, 120)])]))
  expect read_plan(saved) is not none
  expect read_plan(saved.replace(`"at":120`, `"at":400`)) is none
  expect read_plan(saved.replace(`"at":120`, `"at":125`)) is none
  expect read_plan(saved.replace(`"id":2`, `"id":1`)) is none
  expect read_plan("\{}") is none
}

test "a plan that was saved before gables had doors still opens" {
  saved = """
    \{"faces":[\{"id":1,"group":1,"name":"Face 1","shape":\{"x":0,"y":0,"side":"south",
    "length":400,"depth":200,"left":"gable","right":"gable"},"height":250,"pitch":30,
    "has_gutter":true,"capacity":90,"fixtures":[\{"id":2,"at":390,"part":\{"opening":
    \{"kind":"door","width":90,"sill":0,"height":210}}}]}],"pavings":[],"settings":\{"rainfall":36}}
    """
  expect read_plan(saved) == plan_of([fitted(lean_to(1, 0, 0, 400, 200, 250), [door(2, 390)])])
}

test "a saved gable can't have a downspout, or a door that's off it" {
  face = fitted(lean_to(1, 0, 0, 400, 200, 250), [downspout(2, 120), in_gable(:left, door(3, 200))])
  saved = json.encode(plan_of([face]))
  expect read_plan(saved) is not none
  expect read_plan(saved.replace(`"at":200`, `"at":210`)) is none
  expect read_plan(saved.replace(`"left":"gable"`, `"left":"hip"`)) is none
  expect read_plan(saved.replace(`"wall":"eave"`, `"wall":"right"`)) is none
}

test "a roof rises with its pitch" {
  face = Face { ..lean_to(1, 0, 0, 400, 200, 250), pitch: 45 }
  expect face.height_at(Point { x: 50, y: -120 }) == 370
}
