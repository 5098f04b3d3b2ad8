import ./examples { Example }
import ./plan { Plan }
import ./roofs { RoofKind, add_roof, remove }
import ./samples { Corners, Few, Several, drawn, with_main }

// Each wing's first face, and the face that it joins.
fn joined(plan: Plan) -> List<Text> {
  joins_of(plan.faces).map(join => {
    "{plan.faces[join.wing.faces[0]].name.cut(',').0} on {plan.faces[join.face].name}"
  })
}

// Why the last roof isn't joined to another.
fn obstacles(plan: Plan, other: Size = 0) -> List<Obstacle> {
  roofs = roofs_of(plan.faces)
  refusal(plan.faces, plan.faces.size - 1, roofs[other].faces[0]).obstacles
}

const on_the_south: List<Text> = ["Roof 2 on Roof 1, south"]

test "a wing joins however far in it's drawn, and whichever is drawn first" {
  wing: Corners = (each(RoofKind.gable, RoofKind.hip), (350, each(600, 300, 0)), (850, 1250))
  expect joined(with_main([wing])) == on_the_south
  expect joined(drawn([wing, (:gable, (0, 0), (1200, 600))])) == ["Roof 1 on Roof 2, south"]
}

test "each limit is met exactly, and one step past it says why" {
  (fits, misfit, why) = each(
    (((650, 600), (1150, 1250)), ((660, 600), (1160, 1250)), Obstacle.too_little_free(40)),
    (((0, 600), (500, 1250)), ((10, 600), (510, 1250)), Obstacle.too_little_free(10)),
    (((700, 600), (1200, 1250)), ((710, 600), (1210, 1250)), Obstacle.past_the_end),
    (((300, 600), (900, 1250)), ((300, 600), (910, 1250)), Obstacle.too_wide(610, 600)),
    (((350, 0), (850, 1250)), ((350, -10), (850, 1250)), Obstacle.not_under),
    (((350, 100), (850, 650)), ((350, 100), (850, 640)), Obstacle.too_short(40)),
    (((350, 600), (850, 1250)), ((350, 610), (850, 1250)), Obstacle.no_eave),
  )

  expect joined(with_main([(:gable, fits.0, fits.1)])) == on_the_south
  apart = with_main([(:gable, misfit.0, misfit.1)])
  expect joined(apart).is_empty() and obstacles(apart) == [why]
}

test "a lean-to takes a wing that's twice its depth, and is never one itself" {
  (right, count) = each((900, 1), (910, 0))
  var plan = drawn([(:lean_to, (0, 300), (1200, 600)), (:gable, (300, 600), (right, 1300))])
  plan.faces[0].height = 520
  expect joined(plan).size == count

  plan = with_main([(:lean_to, (300, 600), (700, 800))])
  plan.faces[2].height = 520
  expect joined(plan).is_empty() and obstacles(plan) == [:lean_to]
}

test "a gable whose ridge runs along the eave isn't a wing, nor is a roof of another height" {
  expect obstacles(with_main([(:gable, (0, 600), (1200, 1200))]))
    == [:ridge_along, :too_wide(1200, 600)]

  var plan = with_main([(:gable, (350, 600), (850, 1250))])
  for index in 2..4 { plan.faces[index].height = 510 }
  expect joined(plan).is_empty()
}

test "if either could be the wing, the later one is" {
  (across, down): (Corners, Corners) = ((:hip, (0, 0), (1200, 600)), (:hip, (600, 0), (1200, 1100)))
  expect joined(drawn([across, down])) == on_the_south
  expect joined(drawn([down, across])) == ["Roof 2 on Roof 1, west"]
}

test "two wings on one eave need 0.5 m between them, and the earlier one keeps its place" {
  first: Corners = (:gable, (100, 600), (500, 1200))
  expect joined(with_main([first, (:gable, (550, 600), (950, 1200))])).size == 2
  crowded = with_main([first, (:gable, (each(540, 500, 400), 600), (950, 1200))])
  expect joined(crowded) == on_the_south and obstacles(crowded) == [:near_a_wing]
}

test "a wing on a wing stays unjoined in any order, and a link joins at one end" {
  (wing, porch): (Corners, Corners) =
    ((:gable, (350, 600), (850, 1400)), (:gable, (850, 900), (1300, 1200)))
  plan = with_main([wing, porch])
  expect joined(plan) == on_the_south and obstacles(plan, other: 1) == [:wing_on_a_wing]
  expect joined(drawn([porch, wing, (:gable, (0, 0), (1200, 600))])) == ["Roof 2 on Roof 3, south"]

  linked = with_main([(:gable, (0, 1400), (1200, 2000)), wing])
  expect joined(linked) == ["Roof 3 on Roof 1, south"] and obstacles(linked, other: 1) == [:link]
}

test "a gable with one side made longer or deeper still joins, but not with a hole in it" {
  var plan = with_main([(:gable, (350, 600), (850, 1250))])
  plan.faces[3].shape.length += 100
  (plan.faces[2].shape.depth, plan.faces[3].shape.depth) = (150, 350)
  expect joins_of(plan.faces).map(join => (join.from, join.ridge, join.to)) == [(350, 700, 850)]

  match each(0, 1, 2) {
    0 => plan.faces[3].shape.depth -= 10
    1 => plan.faces[3].shape.y += 10
    else => plan.faces[3].shape.left = :hip
  }

  expect joined(plan).is_empty() and obstacles(plan) == [:reshaped]
}

test "a hip roof that has lost a face isn't a wing" {
  var plan = with_main([(:hip, (350, 600), (850, 1250))])
  remove(edit plan, plan.faces[each(2..6)].id)
  expect joined(plan).is_empty() and obstacles(plan) == [:reshaped]
}

test "a side that's too deep for a lean-to would run off its back" {
  var plan = drawn([(:lean_to, (0, 300), (1200, 600)), (:gable, (300, 600), (900, 1300))])
  plan.faces[0].height = 520
  (plan.faces[1].shape.depth, plan.faces[2].shape.depth) = (290, 310)
  expect joined(plan).is_empty() and obstacles(plan) == [:valley_runs_off]
}

test "a roof that isn't a rectangle takes a wing where it covers what's behind one eave" {
  (from, to, why) = each(
    ((100, 0), (500, 1300), none),
    ((100, -600), (500, 700), none),
    ((100, -600), (500, 710), some(Obstacle.not_under)),
    ((300, 700), (700, 1300), some(Obstacle.another_face)),
  )

  var plan = Example.bungalow.plan()
  for edit face in plan.faces { face.height = 520 }
  _ = add_roof(edit plan, :gable, Point { x: from.0, y: from.1 }, Point { x: to.0, y: to.1 })
  expect joined(plan).size == Int(why is none)
  if why is some(obstacle) { expect obstacles(plan) == [obstacle] }
}

test "a wing doesn't join where another face of that roof sticks out over its gutter" {
  var plan = drawn([(:hip, (0, 0), (1200, 600)), (:gable, (50, 600), (550, 1250))])
  plan.faces[3].shape.right = :valley
  expect joined(plan).is_empty() and obstacles(plan) == [:another_face]
}

// The ticket's conditions, for a hip roof on the south eave of a roof from (0, 0) to `corner`.
fn is_wing(from: (Int, Int), to: (Int, Int), corner: (Int, Int)) -> Bool {
  0 <= from.1 <= corner.1
    and to.1 >= corner.1 + 50
    and to.0 - from.0 <= corner.1
    and [from.0, corner.0 - to.0].all(free => free == 0 or free >= 50)
}

test "a hip roof joins just when the conditions hold" (
  x: Several,
  y: Several,
  width: Several,
  out: Several,
  span: Few,
) {
  corner = (300, 180 + span * 10)
  from = (x * 10 - 20, y * 10 - 20)
  to = (from.0 + 100 + width * 10, max(from.1 + 100, 180 + out * 10))
  plan = drawn([(each(RoofKind.gable, RoofKind.hip), (0, 0), corner), (:hip, from, to)])
  expect joined(plan).has(on_the_south[0]) == is_wing(from, to, corner)
}

test "a hip roof that's been made narrower than its tool allows isn't a wing" {
  var plan = with_main([(:hip, (300, 600), (400, 900))])
  for index in [2, 4] { plan.faces[index].shape.length = 60 }
  for index in [3, 4] { plan.faces[index].shape.x = 360 }
  expect joined(plan).is_empty() and obstacles(plan) == [:reshaped]
}
