import ./geometry { Side }
import ./plan { Fixture, Opening, Plan }
import ./samples { door, fitted_main, in_gable, lean_to, paved, plan_of, window }
import ./shape { Shape }

// For the downspout in the middle of the first face's eave.
fn pipe_on(plan: Plan) -> (Way, Int)? {
  face = plan.faces[0]
  pipe = try shortest_pipe(face, face.shape.length / 2, House(plan))
  (pipe.way, pipe.length)
}

test "the shortest pipe wins, and in a tie outward comes first, and then left" {
  (path, way, length) = each(
    ((-100, 600, 1300, 700), Way.outward, 150),
    ((500, 600, 650, 1100), Way.right, 100),
    ((520, 600, 1300, 690), Way.outward, 140),
    ((530, 600, 1300, 690), Way.left, 130),
    ((550, 600, 660, 1100), Way.left, 110),
  )
  expect pipe_on(paved(fitted_main(), [path])) == (way, length)
}

test "a pipe is at most 3 m long" {
  expect pipe_on(paved(fitted_main(), [(-100, 600, 1300, 850)])) == (Way.outward, 300)
  expect pipe_on(paved(fitted_main(), [(-100, 600, 1300, 860)])) is none
}

test "a pipe goes past a second path, unless there's a dry place between them" {
  (top, length) = each((750, 250), (800, 300), (810, 150))
  plan = paved(fitted_main(), [(-100, 600, 1300, 700), (-100, top, 1300, top + 50)])
  expect pipe_on(plan) == (Way.outward, length)
}

test "water isn't piped onto a lower roof, nor in under one that's as high or higher" {
  var plan = fitted_main()
  plan.faces.push(lean_to(9, 670, 750, 330, 150, each(260, 520, 700)))
  expect pipe_on(paved(plan, [(500, 600, 650, 1100)])) == (Way.left, 160)
}

test "left and right are as seen from outside, on every side" {
  // Each eave's middle is at the origin, and the path goes further to its left than to its right.
  (side, x, y, path) = each(
    (Side.south, -200, 0, (-100, 0, 50, 500)),
    (Side.north, 200, 0, (-50, -500, 100, 0)),
    (Side.east, 0, 200, (0, -50, 500, 100)),
    (Side.west, 0, -200, (-500, -100, 0, 50)),
  )
  shape = Shape { x, y, side, length: 400, depth: 200 }
  plan = plan_of([Face { id: 1, group: 1, name: "Shed", shape, height: 250 }])
  expect pipe_on(paved(plan, [path])) == (Way.right, 100)
}

test "a pipe doesn't cross a doorstep to end beyond it, even if the door is up a step" {
  var plan = fitted_main()
  opening = Opening { kind: :door, width: 90, sill: each(0, 20), height: 210 }
  plan.faces[0].fixtures.push(Fixture { id: 9, at: 700, part: :opening(opening) })
  expect pipe_on(paved(plan, [(360, 600, 780, 1100)])) == (Way.left, 300)
}

test "a pipe keeps 3 m from a door in the gable opposite, and 1 m from a window at the ground" {
  (opening, reach) = each((door(9, 100), 300), (window(9, 100, 120, sill: 0), 100))
  for gap in [reach, reach + 10] {
    // The shed's north gable is this far past the end of the pipe.
    shape = Shape { x: 500, y: 750 + gap, side: :west, length: 300, depth: 200 }
    var plan = fitted_main()
    plan.faces.push(Face {
      id: 8,
      group: 8,
      name: "Shed",
      shape,
      height: 250,
      fixtures: [in_gable(:left, opening)],
    })

    pipe = pipe_on(paved(plan, [(-100, 600, 1300, 700)]))
    if gap == reach { expect pipe is none } else { expect pipe == (Way.outward, 150) }
  }
}

test "a pipe doesn't pass under a roof to end beyond it, however low or high that is" {
  var plan = fitted_main()
  plan.faces.push(lean_to(9, 620, 800, 50, 200, each(100, 520, 2000)))
  expect pipe_on(paved(plan, [(500, 600, 650, 1100)])) == (Way.left, 160)
}

test "there's no pipe from over a lower roof, even at its very edge, but there is from beside it" {
  (porch, pipe): (Int, (Way, Int)?) = each((600, none), (410, none), (400, (Way.outward, 150)))
  var plan = fitted_main()
  plan.faces.push(lean_to(9, porch, 650, 200, 50, 260))
  expect pipe_on(paved(plan, [(-100, 600, 1300, 700)])) == pipe
}
