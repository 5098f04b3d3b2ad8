const hipped = Shape {
  x: 0,
  y: 300,
  side: :south,
  length: 1000,
  depth: 300,
  left: :hip,
  right: :hip,
}

fn coordinates(points: [Point]) -> List<(Int, Int)> { points.map(point => (point.x, point.y)) }

test "hips lean in and valleys lean out" {
  expect coordinates(hipped.corners()) == [(0, 300), (1000, 300), (700, 0), (300, 0)]

  east = Shape { x: 0, y: 0, side: :east, length: 400, depth: 200, left: :valley }
  expect coordinates(east.corners()) == [(0, 0), (0, -400), (-200, -400), (-200, 200)]
}

test "a face whose hips meet is a triangle" {
  narrow = Shape { ..hipped, length: 400 }
  expect coordinates(narrow.corners()) == [(0, 300), (400, 300), (200, 100), (200, 100)]
}

test "a place on a face can be turned into a point and back" (shape: Shape, along: i16, up: i16) {
  point = shape.point(along, up: up)
  expect (shape.along(point), shape.up(point)) == (Int(along), Int(up))
}

test "a line is cut where it enters and leaves the face" {
  expect hipped.crossing(Point { x: -50, y: 200 }, Side.east.out, 2000)
    == Span { from: 150, to: 950 }
  expect hipped.crossing(Point { x: 100, y: 400 }, Side.north.out, 2000)
    == Span { from: 100, to: 200 }
  expect hipped.crossing(Point { x: -50, y: 400 }, Side.east.out, 2000) is none
}
