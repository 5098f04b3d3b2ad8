import ./house { House }
import ./model { Roofs }
import ./patches { patch_area }
import ./plan { Face }
import ./samples {
  FaceRecipe, RoofRecipe, Several, Tweak, WingRecipe, generated_house, generated_plan,
  generated_wings, hip_roof, lean_to, plan_of, surfaces_of, tweaked,
}

fn square_meters(faces: [Face]) -> List<F64> {
  List.filled_by(
    faces.size,
    index => F64(open_patches(surfaces_of(faces), index).sum() * patch_area) / 10_000.0,
  )
}

test "the faces of a hip roof share its footprint" {
  expect square_meters(hip_roof()) == [21.0, 9.0, 21.0, 9.0]
}

test "a hip end is a true triangle at every width, even if its peak is in the middle of a strip" {
  for length in 50..=4000 by grid {
    var face = lean_to(1, 0, 0, length, 4000, 250)
    (face.shape.left, face.shape.right) = (:hip, :hip)
    expect open_patches(surfaces_of([face]), 0).sum() * patch_area == length * length / 4
  }
}

test "a valley brings its whole triangle to the end of the eave" {
  var face = lean_to(1, 0, 0, 100, 200, 250)
  face.shape.right = :valley
  expect open_patches(surfaces_of([face]), 0) == [80, 80, 80, 80, 80, 80, 80, 80, 80, 880]
}

test "the largest faces are measured at the plan's far corners" (side: geometry.Side) {
  faces = [(-20_000, 20_000), (20_000, -20_000), (20_000, -20_000)].map(((x, y)) => {
    shape = Shape { x, y, side, length: 4000, depth: 4000, left: :valley, right: :valley }
    Face { ..lean_to(1, 0, 0, 100, 100, 250), shape }
  })

  expect square_meters(faces) == [3200.0, 0.0, 3200.0]
}

test "a roof that's under another catches only the rain that's left" {
  lower = lean_to(1, 0, 300, 400, 300, 250)
  upper = lean_to(2, 100, 100, 200, 400, 500)
  expect square_meters([lower, upper]) == [10.0, 8.0]
  expect square_meters([upper, lower]) == [8.0, 10.0]
  expect square_meters([lower, lower]) == [0.0, 12.0]
}

fn expect_areas_match(faces: [Face]) {
  areas =
    survey(surfaces_of(faces)).open_patches.map(strips => strips.map(count => count * patch_area))
  expect areas == Roofs(House(plan_of(faces))).areas()
}

test "no rain is caught twice or missed, however the roofs overlap" (recipes: List<FaceRecipe>) {
  expect_areas_match(generated_plan(recipes).faces)
}

test "the same holds where whole roofs run into each other" (recipes: List<RoofRecipe>) {
  expect_areas_match(generated_house(recipes).faces)
}

test "and where they're joined" (recipe: WingRecipe) {
  expect_areas_match(generated_wings(recipe).faces)
}

test "joining never changes the total rain, nor what a roof of another height catches" (
  recipe: WingRecipe,
  tweaks: List<(Several, Tweak)>,
) {
  faces = each(generated_wings(recipe), tweaked(generated_wings(recipe), tweaks)).faces
  apart = faces.map(face => Face { ..face, group: face.id })
  for height in Set.of(faces.map(face => face.height)) {
    expect patches_at(height, faces) == patches_at(height, apart)
  }
}

fn patches_at(height: Int, faces: [Face]) -> Int {
  surfaces = surfaces_of(faces)
  List
    .filled_by(faces.size, index => Size(index))
    .filter(index => faces[index].height == height)
    .sum(index => open_patches(surfaces, index).sum())
}

test "dropped water lands on the highest roof that's below it" {
  faces = surfaces_of([lean_to(1, 0, 300, 400, 300, 300), lean_to(2, 0, 500, 400, 500, 200)])
  point = Point { x: 125, y: 100 }
  expect strip_below(faces, point, 500) == Strip { face: 0, index: 12 }
  expect strip_below(faces, point, 300) == Strip { face: 1, index: 12 }
  expect strip_below(faces, point, 200) is none
  expect strip_below(faces, Point { x: 405, y: 100 }, 500) is none
}
