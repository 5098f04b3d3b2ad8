import ./geometry { Side }
import ./model { Roofs }
import ./plan { Plan }
import ./roofs { RoofKind }
import ./samples {
  FaceRecipe, WingRecipe, downspout, drawn, fitted, generated_plan, generated_wings, high_point,
  hip_roof, lean_to, plan_of,
}

fn faces_of(gutters: [Gutter]) -> List<List<Size>> {
  gutters.map(gutter => gutter.eaves.map(eave => eave.face))
}

fn places(gutter: Gutter) -> List<(Int, Int)> {
  gutter.stretches.map(stretch => (stretch.start.at, stretch.end.at))
}

test "a hip roof has one gutter, which is a loop with four corners" {
  [gutter] = gutters_of(House(plan_of(hip_roof()))) else panic("there's one gutter")
  expect gutter.is_loop and gutter.length == 3200
  expect gutter.corners == [0, 1000, 1600, 2600]
}

test "a bare eave or a change of height breaks a gutter" {
  var faces = hip_roof()
  faces[1].has_gutter = false
  expect faces_of(gutters_of(House(plan_of(faces)))) == [[2, 3, 0]]
  faces[3].height = 400
  expect faces_of(gutters_of(House(plan_of(faces)))) == [[0], [2], [3]]
}

test "eaves in a line join without a corner" {
  plan = plan_of([lean_to(1, 300, 0, 200, 100, 250), lean_to(2, 0, 0, 300, 100, 250)])
  expect faces_of(gutters_of(House(plan))) == [[1, 0]]
  expect gutters_of(House(plan))[0].corners.is_empty()
}

test "where three eaves meet, the one that's left out still joins the eave after it" {
  var faces = hip_roof()
  faces[1].has_gutter = false
  var wing = lean_to(9, 0, 0, 300, 100, 500)
  wing.shape.side = :north
  expect faces_of(gutters_of(House(plan_of([wing] + faces)))) == [[3, 0], [4, 1]]
}

fn sloping(side: Side, id: Int, x: Int, y: Int) -> Face {
  var face = lean_to(id, x, y, 100, 100, 500)
  face.shape.side = side
  face
}

test "a gutter doesn't turn back on itself" {
  faces = [sloping(:south, 1, 0, 0), sloping(:north, 2, 100, 0)]
  expect faces_of(gutters_of(House(plan_of(faces)))) == [[0], [1]]
}

test "a loop that's been closed isn't opened for an eave that touches its corner" {
  expect faces_of(gutters_of(House(plan_of([sloping(:west, 5, 0, 600)] + hip_roof()))))
    == [[0], [1, 2, 3, 4]]

  fork = [
    sloping(:south, 5, -200, 600), sloping(:west, 6, -100, 600), sloping(:south, 7, -100, 600),
  ]
  expect faces_of(gutters_of(House(plan_of(hip_roof() + fork)))) == [[0, 1, 2, 3], [4, 5], [6]]
}

test "nor is it opened for a roof that's drawn later at its southwest corner" {
  expect faces_of(gutters_of(House(plan_of(hip_roof() + [sloping(:west, 5, 0, 600)]))))
    == [[0, 1, 2, 3], [4]]

  wing = drawn([(:hip, (0, 0), (1200, 600)), (:hip, (0, 600), (700, 1100))])
  expect faces_of(gutters_of(House(wing))) == [[0, 1, 2, 3], [4, 5, 6, 7]]
}

type Corner = Int where 0 <= it <= 2

test "no gutter stops where it could run on into another" (eaves: List<(Corner, Corner, Side)>) {
  faces = List.filled_by(min(eaves.size, 12), index => {
    (x, y, side) = eaves[index]
    sloping(side, index, x * 100, y * 100)
  })

  open = gutters_of(House(plan_of(faces))).filter(gutter => not gutter.is_loop)
  for gutter in open {
    last = faces[gutter.eaves[gutter.eaves.size - 1].face].shape
    for first in open.map(other => faces[other.eaves[0].face].shape) {
      turns_back = first.point(100) == last.point(0)
      expect first.point(0) != last.point(100) or turns_back
    }
  }
}

test "hip roofs have a loop each, however they touch, which goes round their wings too" (
  boxes: List<(Corner, Corner, Corner, Corner)>,
) {
  plan = drawn(boxes[..min(boxes.size, 6)].map(((x, y, width, height)) => {
    (RoofKind.hip, (x * 100, y * 100), ((x + width + 1) * 100, (y + height + 1) * 100))
  }))

  house = House(plan)
  gutters = gutters_of(house)
  expect gutters.size == plan.faces.size / 4 - house.joins.size
  for gutter in gutters {
    hosts = gutter.eaves.map(eave => {
      plan.faces[
        house.joins.first_where(it => it.wing.faces.has(eave.face))?.face else eave.face
      ].group
    })

    expect gutter.is_loop and Set.of(hosts).size == 1
  }
}

test "a loop with one downspout is divided on the far side" {
  var faces = hip_roof()
  faces[0] = fitted(faces[0], [downspout(9, 200)])
  gutter = gutters_of(House(plan_of(faces)))[0]
  expect places(gutter) == [(1800, 3400), (3400, 5000)]
  expect gutter.legs(gutter.stretches[0]).map(leg => (leg.face, leg.from, leg.to))
    == [(2, 200, 1000), (3, 0, 600), (0, 0, 200)]
}

test "a loop is divided at its high point" {
  var faces = hip_roof()
  faces[0] = fitted(faces[0], [downspout(9, 200), high_point(8, 500)])
  gutter = gutters_of(House(plan_of(faces)))[0]
  expect places(gutter) == [(500, 3400), (3400, 3700)]
  expect gutter.stretches.map(stretch => gutter.turns_in(stretch)) == [true, false]
}

fn expect_covered_once(plan: Plan) {
  var covered = plan.faces.map(face => List.filled(face.shape.length / grid, 0))
  for gutter in gutters_of(House(plan)) {
    for leg in gutter.stretches.flat_map(stretch => gutter.legs(stretch)) {
      for at in leg.from..leg.to by grid { covered[leg.face][at / grid] += 1 }
    }
  }

  for index, face in plan.faces {
    expect covered[index].all(count => count == if face.has_gutter { 1 } else { 0 })
  }
}

test "every step of a guttered eave is in exactly one stretch" (recipes: List<FaceRecipe>) {
  expect_covered_once(generated_plan(recipes))
}

test "the same holds round a loop" (fixtures: List<(samples.Few, u8, Bool)>) {
  var faces = hip_roof()
  for index, (side, step, is_outlet) in fixtures {
    edit face = faces[side % 4]
    at = face.nearest_seat(Int(step) * grid)
    face.fixtures.push(if is_outlet { downspout(index + 9, at) } else { high_point(index + 9, at) })
  }

  expect_covered_once(plan_of(faces))
}

test "on joined roofs, that's so of each step that's left, and no other is in any" (
  recipe: WingRecipe,
) {
  house = House(generated_wings(recipe))
  roofs = Roofs(house)
  legs = gutters_of(house).flat_map(gutter => gutter.stretches.flat_map(it => gutter.legs(it)))
  for index, face in house.plan.faces {
    for at in 5..face.shape.length by grid {
      expect legs.count(leg => leg.face == index and leg.from < at < leg.to)
        == Int(face.has_gutter and roofs.has_eave(index, at))
    }
  }
}
