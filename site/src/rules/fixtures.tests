import ./samples { downspout, drawn, fitted, high_point, hip_roof, lean_to, plan_of }

fn seat_of(plan: Plan, id: Id) -> Seat? {
  Seat { face: try plan.face_with(id)?.id, at: try plan.fixture(id)?.at }
}

test "a downspout slides round a corner, both ways" {
  var faces = hip_roof()
  faces[0] = fitted(faces[0], [downspout(9, 10)])
  var plan = plan_of(faces)
  slide(edit plan, 9, -10)
  expect seat_of(plan, 9) == Seat { face: 4, at: 590 }
  slide(edit plan, 9, 10)
  expect plan == plan_of(faces)
}

test "it hops over a high point, and stops at the end of its gutter" {
  var plan =
    plan_of([fitted(lean_to(1, 0, 0, 300, 100, 250), [downspout(2, 120), high_point(3, 150)])])
  slide(edit plan, 2, 10)
  expect seat_of(plan, 2) == Seat { face: 1, at: 180 }
  slide(edit plan, 2, 500)
  expect seat_of(plan, 2) == Seat { face: 1, at: 290 }
}

test "a downspout needs a gutter and some room, and a window needs neither" {
  var plan = plan_of([fitted(lean_to(1, 0, 0, 300, 100, 250), [downspout(2, 120)])])
  expect not place(edit plan, 3, new_downspout(plan), Seat { face: 1, at: 140 })
  expect place(edit plan, 3, new_downspout(plan), Seat { face: 1, at: 150 })
  plan.faces[0].has_gutter = false
  expect not place(edit plan, 4, new_downspout(plan), Seat { face: 1, at: 250 })
  expect place(edit plan, 4, new_opening(:window), Seat { face: 1, at: 120 })
  expect plan.fixtures().map(it => it.label()) == ["Downspout D2", "Downspout D1", "Window"]
}

test "a dragged downspout keeps to its own height where two eaves are close" {
  plan = plan_of([lean_to(1, 0, 0, 300, 100, 500), lean_to(2, 0, 50, 300, 50, 250)])
  point = Point { x: 104, y: 45 }
  expect nearest_seat(plan, :high_point, point, 100.0) == Seat { face: 2, at: 100 }
  expect nearest_seat(plan, :high_point, point, 100.0, from: plan.faces[0])
    == Seat { face: 1, at: 100 }
  expect nearest_seat(plan, :high_point, Point { x: 100, y: 200 }, 100.0) is none
}

test "a pipe can't lead water back under the roof" {
  var plan = plan_of([fitted(lean_to(1, 0, 0, 300, 100, 250), [downspout(2, 120)])])
  lead_to(edit plan, 2, Point { x: 18, y: -50 })
  expect plan.fixtures()[0].part == :downspout(Downspout { number: 2, lead: Lead { along: -100 } })
}

test "between two roofs whose eaves are back to back, a part goes to the one that's pointed at" {
  plan = drawn([(:gable, (0, 0), (1200, 600)), (:gable, (0, 600), (1200, 1200))])
  seats = [595, 605].filter_map(y => nearest_seat(plan, :high_point, Point { x: 300, y }, 100.0))
  expect seats.map(seat => plan.face(seat.face)?.name else "") == ["Roof 1, south", "Roof 2, north"]
}
