import ./geometry { Side }
import ./samples {
  door, downspout, drawn, fitted, gabled_house, high_point, hip_roof, in_gable, lean_to, plan_of,
  unjoined_t, with_main,
}

fn seat_of(plan: Plan, id: Id) -> Seat? {
  Seat { face: try plan.face_with(id)?.id, at: try plan.fixture(id)?.at }
}

test "a downspout slides round a corner, both ways" {
  var faces = hip_roof()
  faces[0] = fitted(faces[0], [downspout(9, 10)])
  var plan = plan_of(faces)
  slide(edit plan, 9, -10)
  expect seat_of(plan, 9) == Seat { face: 4, at: 590 }
  slide(edit plan, 9, 10)
  expect plan == plan_of(faces)
}

test "it hops over a high point, and stops at the end of its gutter" {
  var plan =
    plan_of([fitted(lean_to(1, 0, 0, 300, 100, 250), [downspout(2, 120), high_point(3, 150)])])
  slide(edit plan, 2, 10)
  expect seat_of(plan, 2) == Seat { face: 1, at: 180 }
  slide(edit plan, 2, 500)
  expect seat_of(plan, 2) == Seat { face: 1, at: 290 }
}

test "a downspout needs a gutter and some room, and a window needs neither" {
  var plan = plan_of([fitted(lean_to(1, 0, 0, 300, 100, 250), [downspout(2, 120)])])
  expect not place(edit plan, 3, new_downspout(plan), Seat { face: 1, at: 140 })
  expect place(edit plan, 3, new_downspout(plan), Seat { face: 1, at: 150 })
  plan.faces[0].has_gutter = false
  expect not place(edit plan, 4, new_downspout(plan), Seat { face: 1, at: 250 })
  expect place(edit plan, 4, new_opening(:window), Seat { face: 1, at: 120 })
  expect plan.fixtures().map(it => it.label()) == ["Downspout D2", "Downspout D1", "Window"]
}

test "a dragged downspout keeps to its own height where two eaves are close" {
  plan = plan_of([lean_to(1, 0, 0, 300, 100, 500), lean_to(2, 0, 50, 300, 50, 250)])
  point = Point { x: 104, y: 45 }
  expect nearest_seat(plan, :high_point, point, 100.0) == Seat { face: 2, at: 100 }
  expect nearest_seat(plan, :high_point, point, 100.0, from: plan.faces[0])
    == Seat { face: 1, at: 100 }
  expect nearest_seat(plan, :high_point, Point { x: 100, y: 200 }, 100.0) is none
}

test "a pipe can't lead water back under the roof" {
  var plan = plan_of([fitted(lean_to(1, 0, 0, 300, 100, 250), [downspout(2, 120)])])
  lead_to(edit plan, 2, Point { x: 18, y: -50 })
  expect plan.fixtures()[0].part == :downspout(Downspout { number: 2, lead: Lead { along: -100 } })
}

test "between two roofs whose eaves are back to back, a part goes to the one that's pointed at" {
  plan = drawn([(:gable, (0, 0), (1200, 600)), (:gable, (0, 600), (1200, 1200))])
  seats = [595, 605].filter_map(y => nearest_seat(plan, :high_point, Point { x: 300, y }, 100.0))
  expect seats.map(seat => plan.face(seat.face)?.name else "") == ["Roof 1, south", "Roof 2, north"]
}

test "a window goes anywhere along either end of a lean-to, whichever way it slopes" {
  var face = lean_to(1, 0, 0, 600, 300, 250)
  face.shape.side = each(Side.all)
  (wall, along) = each((Wall.left, -5), (Wall.right, 605))
  for at in 10..=300 by 10 {
    point = face.shape.point(along, up: at)
    expect nearest_seat(plan_of([face]), new_opening(:window), point, 100.0)
      == Seat { face: 1, at, wall }
  }
}

test "a gable takes no downspout, and a hip takes no door" {
  var plan = plan_of([lean_to(1, 0, 0, 600, 300, 250)])
  (point, seat) = (Point { x: 600, y: -200 }, Seat { face: 1, at: 200, wall: :right })
  expect nearest_seat(plan, new_downspout(plan), point, 100.0) is none
  expect not place(edit plan, 2, new_downspout(plan), seat)
  plan.faces[0].shape.right = :hip
  expect nearest_seat(plan, new_opening(:door), point, 100.0) is none
  expect not place(edit plan, 2, new_opening(:door), seat)
}

test "where a porch's end butts on the house, a door is the house's unless it's from the porch" {
  plan = plan_of([lean_to(1, 0, 0, 600, 300, 500), lean_to(2, 600, -50, 300, 200, 250)])
  point = Point { x: each(595, 605), y: -100 }
  expect nearest_seat(plan, new_opening(:door), point, 100.0)
    == Seat { face: 1, at: 100, wall: :right }
  expect nearest_seat(plan, new_opening(:door), point, 100.0, from: plan.faces[1])
    == Seat { face: 2, at: 50, wall: :left }
}

test "where an unjoined roof's gable butts on an eave that's as high, a door is under the eave" {
  point = Point { x: 500, y: each(595, 605) }
  expect nearest_seat(unjoined_t, new_opening(:door), point, 100.0) == Seat { face: 1, at: 500 }
}

test "a door slides from one half of a gable to the other, and stops at each eave" {
  var plan = gabled_house([in_gable(:right, door(20, 280))], [])
  slide(edit plan, 20, 50)
  expect plan.faces[1].fixtures.has(in_gable(:left, door(20, 270)))
  slide(edit plan, 20, -500)
  expect plan.faces[1].fixtures.has(in_gable(:left, door(20, 10)))

  var shed = plan_of([fitted(lean_to(1, 0, 0, 600, 300, 250), [in_gable(:left, door(2, 280))])])
  slide(edit shed, 2, 50)
  expect shed.fixtures() == [in_gable(:left, door(2, 300))]
}

// The faces' ids are 1 and 2 for the main roof's south and north, and 3 and 4 for the wing's east
// and west. The wing's first 3 m are behind the eave.
fn deep_t(face: Size, fixtures: List<Fixture>) -> Plan {
  var plan = with_main([(:gable, (350, 300), (850, 1250))])
  plan.faces[face].fixtures = fixtures
  plan
}

test "nothing but a door or a window can be put where a join took the eave, or at a piece's end" {
  plan = deep_t(0, [])
  part = each(new_downspout(plan), Part.high_point)
  for (face, at, is_gutter) in [
    (1, 340, true), (1, 350, false), (1, 600, false), (1, 850, false), (1, 860, true),
    (4, 100, false), (4, 300, false), (4, 310, true), (3, 640, true), (3, 650, false),
  ] {
    expect has_room(plan, Seat { face, at }, part, 9) == is_gutter
    expect has_room(plan, Seat { face, at }, new_opening(:door), 9)
  }

  expect nearest_seat(plan, part, Point { x: 600, y: 600 }, 150.0) is none
  expect nearest_seat(plan, part, Point { x: 370, y: 560 }, 150.0) == Seat { face: 1, at: 340 }
  expect nearest_seat(plan, part, Point { x: 400, y: 640 }, 150.0) == Seat { face: 4, at: 340 }
  expect usual_seat(plan, 1, part) == Seat { face: 1, at: 340 }
  expect usual_seat(plan, 1, new_opening(:door)) == Seat { face: 1, at: 400 }
}

test "a downspout slides round an inside corner, both ways, and from a piece's very end" {
  var plan = deep_t(0, [downspout(9, each(340, 350))])
  slide(edit plan, 9, 10)
  expect seat_of(plan, 9) == Seat { face: 4, at: 310 }
  slide(edit plan, 9, -10)
  expect seat_of(plan, 9) == Seat { face: 1, at: 340 }
}

test "from a part that's gone, it slides to the next piece, or else to the nearest gutter" {
  (face, at, distance, seat) = each(
    (0, 400, 10, Seat { face: 1, at: 860 }),
    (0, 800, -10, Seat { face: 1, at: 340 }),
    (3, 100, 10, Seat { face: 4, at: 310 }),
    (3, 200, -10, Seat { face: 1, at: 340 }),
  )

  var plan = deep_t(face, [high_point(9, at)])
  slide(edit plan, 9, distance)
  expect seat_of(plan, 9) == seat
}
