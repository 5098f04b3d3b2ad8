import ./catchment { open_patches }
import ./gutters { gutters_of }
import ./house { House }
import ./patches { patch_area }
import ./samples {
  door, downspout, drawn, fitted, hip_roof, in_gable, lean_to, plan_of, surfaces_of, window,
  with_main,
}

const origin = Point { x: 0, y: 0 }

test "a drawn hip roof is the one that the samples spell out" {
  expect roof_shapes(:hip, origin, Point { x: 1000, y: 600 }) == hip_roof().map(face => face.shape)
}

test "a lean-to slopes the way that it was drawn" {
  ends = [(400, 200), (400, -200), (200, 400), (-200, 400)]
  sides = ends.flat_map(((x, y)) => roof_shapes(:lean_to, origin, Point { x, y }) else [])
  expect sides.map(shape => shape.side) == [:south, :north, :east, :west]
}

test "a hip roof of 10 m by 6.1 m catches the rain on all 61 m²" {
  plan = drawn([(:hip, (0, 0), (1000, 610))])
  patches = List.filled_by(4, index => open_patches(surfaces_of(plan.faces), index).sum()).sum()
  expect patches * patch_area == 610_000
}

test "a drawn roof covers its rectangle" (kind: RoofKind, width: u8, height: u8) {
  corner = Point { x: 100 + Int(width) * 10, y: -100 - Int(height) * 10 }
  var plan = Plan.empty()
  expect add_roof(edit plan, kind, origin, corner) is not none
  patches = List
    .filled_by(plan.faces.size, index => open_patches(surfaces_of(plan.faces), index).sum())
    .sum()
  expect patches * patch_area == corner.x * -corner.y
  expect gutters_of(House(plan)).size == if kind == :gable { 2 } else { 1 }
}

fn sides_drawn(from: (Int, Int), to: (Int, Int)) -> List<Side> {
  with_main([(:gable, from, to)]).faces[2..].map(face => face.shape.side)
}

test "a gable's ridge is square to the eave whenever that makes a wing, however short it is" {
  for out in [50, 90, 200, 400, 900] {
    expect sides_drawn((100, 600), (500, 600 + out)) == [:east, :west]
    expect sides_drawn((700, 0), (100, -out)) == [:east, :west]
  }

  expect sides_drawn((100, 600), (500, 640)).is_empty()
  for (from, to) in [((0, 600), (1200, 1200)), ((30, 600), (500, 800)), ((100, 610), (500, 800))] {
    expect sides_drawn(from, to) == [:south, :north]
  }

  beside_a_hip = drawn([(:hip, (0, 0), (1200, 600)), (:gable, (1200, 100), (1400, 500))])
  expect beside_a_hip.faces[4..].map(face => face.shape.side) == [:south, :north]
}

test "a roof that's too small, too large or one too many isn't added" {
  var plan = Plan.empty()
  expect add_roof(edit plan, :gable, origin, Point { x: 400, y: 80 }) is none
  expect add_roof(edit plan, :gable, origin, Point { x: 4010, y: 400 }) is none
  for _ in 0..11 {
    _ = add_roof(edit plan, :hip, origin, Point { x: 400, y: 400 })
  }

  expect plan.faces.size == 40 and plan.faces[39].name == "Roof 10, west"
}

test "a roof moves as a whole, or not at all" {
  var plan = plan_of(hip_roof() + [lean_to(9, 0, 0, 100, 100, 200)])
  shift(edit plan, 3, Point { x: 50, y: 0 })
  expect plan.faces.map(face => face.shape.x) == [50, 1050, 1050, 50, 0]
  shift(edit plan, 3, Point { x: 19_500, y: 0 })
  expect plan.faces.map(face => face.shape.x) == [50, 1050, 1050, 50, 0]
}

test "pulling an edge leaves the others, and the downspouts, where they were" {
  face = fitted(lean_to(1, 0, 0, 1000, 400, 250), [downspout(2, 100), downspout(3, 800)])
  expect pulled(face.shape, :eave, Point { x: 0, y: 100 })
    == Shape { ..face.shape, y: 100, depth: 500 }
  expect pulled(face.shape, :right, Point { x: -300, y: 0 })?.length == 50

  var plan = plan_of([face])
  reshape(edit plan, 1, pulled(face.shape, :left, Point { x: 300, y: 0 }) else panic("it fits"))
  expect plan.fixtures().map(fixture => plan.faces[0].shape.point(fixture.at).x) == [310, 800]
}

test "a turned face covers the same ground" {
  shape = lean_to(1, 0, 0, 1000, 400, 250).shape
  expect turned(shape, :west) == Shape { x: 0, y: -400, side: :west, length: 400, depth: 1000 }
}

test "a pulled end keeps the downspouts that it pushes apart, and a window needs no room" {
  fixtures = [downspout(2, 100), downspout(3, 200), window(4, 150, 100), downspout(5, 800)]
  var plan = plan_of([fitted(lean_to(1, 0, 0, 1000, 400, 250), fixtures)])
  expect reshape(edit plan, 1, lean_to(1, 300, 0, 700, 400, 250).shape)
  expect plan.fixtures().map(fixture => fixture.at) == [10, 40, 10, 500]
}

const gabled_shed = fitted(lean_to(1, 0, 0, 1000, 400, 250), [
  in_gable(:left, door(2, 50)), in_gable(:right, door(3, 400)),
])

test "a gable's doors stay where they are, until a shallower face pushes them along" {
  shape = gabled_shed.shape
  (changed, places) = each(
    (Shape { ..shape, depth: 600 }, [50, 400]),
    (Shape { ..shape, depth: 250 }, [50, 250]),
    (Shape { ..shape, y: -100, depth: 300 }, [10, 300]),
    (Shape { ..shape, y: 100, depth: 500 }, [150, 500]),
    (Shape { ..shape, x: 900, length: 100 }, [50, 400]),
  )

  var plan = plan_of([gabled_shed])
  expect reshape(edit plan, 1, changed)
  expect plan.fixtures().map(fixture => Int(fixture.at)) == places
}

test "an end with a door stays a gable, and a hip at the other end can cut it short" {
  var plan = plan_of([gabled_shed])
  edge = each(Edge.hip, Edge.valley)
  expect not reshape(edit plan, 1, Shape { ..gabled_shed.shape, left: edge })
  expect not reshape(edit plan, 1, Shape { ..gabled_shed.shape, right: edge })
  expect plan == plan_of([gabled_shed])

  remove(edit plan, 2)
  expect reshape(edit plan, 1, Shape { ..gabled_shed.shape, left: edge, length: 300 })
  expect plan.fixtures()[0].at == if edge == :hip { 300 } else { 400 }
}

test "the face that's returned is one that a join leaves" {
  var plan = with_main([])
  id = add_roof(edit plan, :hip, Point { x: 300, y: 0 }, Point { x: 800, y: -600 })
  expect plan.face(id else 0)?.name == "Roof 2, east"
}
