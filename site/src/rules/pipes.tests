import ./geometry { Side }
import ./plan { Plan }
import ./samples { fitted_main, lean_to, paved, plan_of }
import ./shape { Shape }

// For the downspout in the middle of the first face's eave.
fn pipe_on(plan: Plan) -> (Way, Int)? {
  face = plan.faces[0]
  pipe = try shortest_pipe(face, face.shape.length / 2, House(plan))
  (pipe.way, pipe.length)
}

test "the shortest pipe wins, and in a tie outward comes first, and then left" {
  (path, way, length) = each(
    ((-100, 600, 1300, 700), Way.outward, 150),
    ((500, 600, 650, 1100), Way.right, 100),
    ((520, 600, 1300, 690), Way.outward, 140),
    ((530, 600, 1300, 690), Way.left, 130),
    ((550, 600, 660, 1100), Way.left, 110),
  )
  expect pipe_on(paved(fitted_main(), [path])) == (way, length)
}

test "a pipe is at most 3 m long" {
  expect pipe_on(paved(fitted_main(), [(-100, 600, 1300, 850)])) == (Way.outward, 300)
  expect pipe_on(paved(fitted_main(), [(-100, 600, 1300, 860)])) is none
}

test "a pipe goes past a second path, unless there's a dry place between them" {
  (top, length) = each((750, 250), (800, 300), (810, 150))
  plan = paved(fitted_main(), [(-100, 600, 1300, 700), (-100, top, 1300, top + 50)])
  expect pipe_on(plan) == (Way.outward, length)
}

test "water isn't piped onto a lower roof, nor in under one that's as high or higher" {
  var plan = fitted_main()
  plan.faces.push(lean_to(9, 670, 750, 330, 150, each(260, 520, 700)))
  expect pipe_on(paved(plan, [(500, 600, 650, 1100)])) == (Way.left, 160)
}

test "left and right are as seen from outside, on every side" {
  // Each eave's middle is at the origin, and the path goes further to its left than to its right.
  (side, x, y, path) = each(
    (Side.south, -200, 0, (-100, 0, 50, 500)),
    (Side.north, 200, 0, (-50, -500, 100, 0)),
    (Side.east, 0, 200, (0, -50, 500, 100)),
    (Side.west, 0, -200, (-500, -100, 0, 50)),
  )
  shape = Shape { x, y, side, length: 400, depth: 200 }
  plan = plan_of([Face { id: 1, group: 1, name: "Shed", shape, height: 250 }])
  expect pipe_on(paved(plan, [path])) == (Way.right, 100)
}
