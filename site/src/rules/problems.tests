import ./examples { Example }
import ./geometry { Point }
import ./joins
import ./landing { drip_point }
import ./model { Roofs }
import ./plan { Downspout, Face, Lead, Plan }
import ./samples {
  FaceRecipe, Few, RoofRecipe, WingRecipe, downspout, fitted, generated_house, generated_plan,
  generated_wings, high_point, hip_roof, hung, lean_to, plan_of, t_wing, window, with_main,
}
import ./storm { storm_over }

fn found(plan: Plan) -> List<Text> {
  problems_of(storm_over(plan)).map(problem => {
    what = match problem.trouble {
      :overflows(_) => "overflows"
      :no_outlet(_) => "no outlet"
      :too_flat(_) => "too flat"
      :runs_through(_, above) => "runs through {plan.faces[above].name}"
      :backs_up(_) => "backs up"
      :soaks(..) => "soaks"
      :drips_on(_) => "drips"
      :blocks(..) => "blocks"
      :comes_down_inside(_, above) => "comes down inside {plan.faces[above].name}"
      :empties_inside(_, above) => "empties inside {plan.faces[above].name}"
      :no_gutter(..) => "no gutter"
      :unjoined(..) => "unjoined"
    }

    "{what} at {problem.point.x}"
  })
}

const roof = lean_to(1, 0, 0, 1000, 400, 250)

fn with_path(face: Face, top: Int) -> Plan {
  path = Paving { id: 9, name: "Path", left: 0, top, right: 300, bottom: top + 100 }
  Plan { ..plan_of([face]), pavings: [path] }
}

test "each fault of a gutter is found where it is" {
  var plan = plan_of([fitted(roof, [downspout(2, 100), high_point(3, 900)])])
  expect found(plan) == ["no outlet at 955"]

  plan.faces[0].capacity = 24
  plan.settings.max_drop = 20
  plan.settings.downspout_capacity = 27
  expect found(plan)
    == ["too flat at 495", "overflows at 195", "no outlet at 955", "backs up at 100"]
}

test "the shortest stretch with no downspout is listed, but not one that has no length" {
  peaks = [downspout(2, 100), high_point(3, 500), downspout(5, 900)]
  expect found(plan_of([fitted(roof, peaks + [high_point(4, 510)])])) == ["no outlet at 505"]
  expect found(plan_of([fitted(roof, peaks + [high_point(4, 500)])])).is_empty()
}

test "a gutter that's exactly full doesn't overflow" {
  expect found(plan_of([Face { ..fitted(roof, [downspout(2, 100)]), capacity: 36 }])).is_empty()
}

test "an outlet soaks a path that's within its splash, unless it's drained or led away" {
  var face = fitted(roof, [downspout(2, 100)])
  expect found(with_path(face, 50)) == ["soaks at 105"]
  expect found(with_path(face, 60)).is_empty()

  face.fixtures[0].part = :downspout(Downspout { number: 1, is_drained: true })
  expect found(with_path(face, 0)).is_empty()
  face.fixtures[0].part = :downspout(Downspout { number: 1, lead: Lead { along: 250 } })
  expect found(with_path(face, 0)).is_empty()
  face.fixtures[0].part = :downspout(Downspout { number: 1, lead: Lead { out: 300 } })
  expect found(with_path(face, 300)) == ["soaks at 105"]
}

test "a bare eave soaks the path under it" {
  expect found(with_path(Face { ..roof, has_gutter: false }, 0)) == ["drips at 175"]
}

test "water that lands on a lower roof doesn't soak the path under that roof" {
  upper = each(fitted(roof, [downspout(2, 100)]), Face { ..roof, has_gutter: false })
  var plan = with_path(upper, 0)
  plan.faces.push(fitted(lean_to(3, 0, 300, 1000, 300, 200), [downspout(4, 900)]))
  expect found(plan).is_empty()
}

test "a downspout has to leave 20 cm beside a window" {
  expect found(plan_of([fitted(roof, [downspout(2, 440), window(3, 500, 100)])]))
    == ["blocks at 440"]
  expect found(plan_of([fitted(roof, [downspout(2, 430), window(3, 500, 100)])])).is_empty()
}

test "a downspout can block the window of another wall, but not one that's above its own eave" {
  wall = Face { ..lean_to(4, 0, -50, 1000, 400, 600), has_gutter: false }
  porch = fitted(roof, [downspout(2, 500)])
  expect found(plan_of([porch, fitted(wall, [window(5, 500, 100)])])) == ["blocks at 500"]
  expect found(plan_of([porch, fitted(wall, [window(5, 500, 100, sill: 350)])])).is_empty()
}

test "a downspout is inside the face that's on top, if that's as high as its own eave" {
  porch = fitted(roof, [downspout(2, 500)])
  (heights, inside) = each(
    ([249, 249], List<Text>()),
    ([250, 249], ["unjoined at 500", "comes down inside Face 3 at 500"]),
    ([400, 300], ["comes down inside Face 3 at 500"]),
    ([300, 300], ["comes down inside Face 4 at 500"]),
  )
  covers = List.filled_by(2, index => {
    Face { ..lean_to(3 + index, 400, 100, 200, 200, heights[index]), has_gutter: false }
  })

  expect found(plan_of([porch] + covers)) == inside
  expect found(plan_of(covers + [porch])) == inside

  // A downspout goes with its gutter.
  expect found(plan_of([Face { ..porch, has_gutter: false }] + covers)).is_empty()
}

test "the examples have nothing indoors, even at the bungalow's inside corner" {
  expect found(Example.wet_corner.plan()) == ["overflows at 1380", "soaks at -515"]
  expect found(Example.bungalow.plan()) == ["overflows at 195", "blocks at 760", "soaks at 755"]

  (eave, at) = each(("Bungalow, front", 690), ("Bungalow, side", 10))
  plan = hung(Example.bungalow.plan(), eave, at, Downspout { number: 4 })
  expect not found(plan).any(problem => problem.contains("inside"))
}

test "a downspout has no gutter across a wing, or at a piece's end, and a high point there does nothing" {
  var plan = with_main([t_wing])
  plan.faces[1].has_gutter = false
  for at in [350, 600, 850] {
    plan.faces[0].fixtures = [downspout(5, 10), downspout(6, 1190), downspout(7, at)]
    expect found(plan) == ["no gutter at {at}"]
    plan.faces[0].fixtures[2] = high_point(7, at)
    expect found(plan).is_empty()
  }
}

test "a bare eave doesn't drip where a wing has taken it" {
  var plan = with_main([t_wing])
  for edit face in plan.faces { face.has_gutter = false }
  plan.pavings = [Paving { id: 9, name: "Floor", left: 450, top: 600, right: 750, bottom: 700 }]
  expect found(plan).is_empty()
}

test "a gutter under or along another roof of its height is one problem for the pair" {
  (from, to, count) = each(
    ((200, 100), (800, 500), 1),
    ((1000, 0), (2000, 600), 1),
    ((0, 600), (1200, 1200), 1),
    ((1200, 0), (2000, 600), 0),
    ((1200, 600), (2000, 1200), 0),
    ((0, 610), (1200, 1200), 0),
  )

  var plan = with_main([(:gable, from, to)])
  expect found(plan).count(it => it.starts_with("unjoined")) == count
  is_bare = each(false, true)
  for edit face in plan.faces {
    if is_bare { face.has_gutter = false } else { face.height += face.group }
  }

  expect not found(plan).any(it => it.starts_with("unjoined"))
}

test "roofs that are joined are never said not to be, and others are given a reason" (
  recipe: WingRecipe,
) {
  storm = storm_over(generated_wings(recipe))
  for problem in problems_of(storm) {
    :unjoined(later, earlier) = problem.trouble else continue
    why = joins.refusal(storm.house.plan.faces, later, earlier)
    expect not why.obstacles.is_empty()
    expect not storm.house.joins.any(
      it => [it.wing, it.host].has(why.wing) and [it.wing, it.host].has(why.host)
    )
  }
}

test "no two problems have one identity" (
  faces: List<FaceRecipe>,
  roofs: List<RoofRecipe>,
  wings: WingRecipe,
) {
  for plan in [generated_plan(faces), generated_house(roofs), generated_wings(wings)] {
    problems = problems_of(storm_over(plan))
    expect Set.of(problems.map(problem => problem.identity(House(plan)))).size == problems.size
  }
}

// The slow way: look down from the sky, and see whether the first face is as high as the eave, or
// the downspout goes on through it to a drain.
fn seen_over(plan: Plan, spout: Spout, point: Point) -> Text? {
  stack = plan.faces.sorted_by(face => face.height)
  top = try stack.last_where(face => face.shape.contains(point))
  is_inside = spout.downspout.is_drained or top.height >= plan.faces[spout.face].height
  if is_inside { top.name } else { none }
}

test "just the downspouts that go indoors are flagged, once each" (recipes: List<FaceRecipe>) {
  plan = generated_plan(recipes)
  var expected = List<Text>()
  for flow in storm_over(plan).spouts {
    spout = flow.spout
    foot = drip_point(plan.faces[spout.face].shape, spout.at)
    if seen_over(plan, spout, foot) is some(name) {
      expected.push("comes down inside {name} at {spout.top.x}")
    } else if seen_over(plan, spout, spout.mouth) is some(name) {
      expected.push("empties inside {name} at {spout.mouth.x}")
    }
  }

  expect found(plan).filter(problem => problem.contains("inside")) == expected
}

// A roof with no gutter, over the eave that's at y = 0.
fn cover(id: Id, from: Int, to: Int, height: Int = 400) -> Face {
  Face { ..lean_to(id, from, 100, to - from, 200, height), has_gutter: false }
}

test "a stretch runs through a roof that's higher, and not one that's as high or lower" {
  (height, problems): (Int, List<Text>) =
    each((251, ["runs through Face 3 at 505"]), (250, ["unjoined at 500"]), (249, []))
  expect found(plan_of([fitted(roof, [downspout(2, 100)]), cover(3, 400, 600, height: height)]))
    == problems
}

test "a stretch is listed once, under a roof that it goes right through" {
  covers = [cover(3, 900, 1000), cover(4, 600, 700), cover(5, 300, 400)]
  expect found(plan_of([fitted(roof, [downspout(2, 100)])] + covers))
    == ["runs through Face 4 at 655"]
}

test "a stretch that only starts or ends under a roof, or has no downspout, doesn't run through it" {
  expect found(plan_of([fitted(roof, [downspout(2, 100)]), cover(3, 800, 1000)])).is_empty()
  expect found(plan_of([fitted(roof, [downspout(2, 500)]), cover(3, 400, 600)]))
    == ["comes down inside Face 3 at 500"]
  expect found(plan_of([roof, cover(3, 400, 600)])) == ["no outlet at 505"]
}

test "a stretch comes out again once 10 cm of it are past the far wall" {
  (at, count) = each((390, 1), (600, 0), (610, 1))
  problems = found(plan_of([fitted(roof, [downspout(2, at)]), cover(3, 400, 600)]))
  expect problems.size == count and problems.all(it => it.starts_with("runs through Face 3"))
}

test "a stretch runs through a roof that covers its corner" {
  var faces = hip_roof()
  faces[0].fixtures = [downspout(9, 600)]
  faces.push(Face { ..lean_to(5, 900, 700, 200, 200, 600), has_gutter: false })
  expect found(plan_of(faces)) == ["runs through Face 5 at 1005"]
}

test "just the stretches that the slow model has going through a roof are flagged, once each" (
  faces: List<FaceRecipe>,
  roofs: List<RoofRecipe>,
  wings: WingRecipe,
  lifted: Few,
) {
  var parted = generated_wings(wings)
  for edit face in parted.faces {
    if face.group == 1 + lifted { face.height += 10 }
  }

  for plan in [generated_plan(faces), generated_house(roofs), parted] {
    storm = storm_over(plan)
    model = Roofs(storm.house)
    expected = storm.gutters.flat_map(flow => model.covered_between(flow.gutter))
    flags = problems_of(storm).filter(it => it.trouble is :runs_through(..)).map(it => it.point)
    expect flags.size == expected.size
    for index, flag in flags { expect expected[index].has((flag.x, flag.y)) }
  }
}
