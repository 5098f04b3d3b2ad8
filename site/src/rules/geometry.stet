// Points, compass sides and boxes on the plan. Every length is in centimeters. As on a screen, x
// grows to the east and y to the south.
import json { Json }

// Everything on a plan sits on a grid of this size.
pub const grid = 10

// How far from the plan's origin anything can be placed.
pub const max_coordinate = 20_000

pub type Coordinate = Int where -max_coordinate <= it <= max_coordinate and it % grid == 0

pub data Point { x: Int, y: Int }

// A side is described as someone sees it who stands outside and looks at the house: `out` points
// at them, and `along` runs from their left to their right.
pub table Side | label: Str | out: Point            | along: Point {
  north        | "North"    | Point { x: 0, y: -1 } | Point { x: -1, y: 0 }
  east         | "East"     | Point { x: 1, y: 0 }  | Point { x: 0, y: -1 }
  south        | "South"    | Point { x: 0, y: 1 }  | Point { x: 1, y: 0 }
  west         | "West"     | Point { x: -1, y: 0 } | Point { x: 0, y: 1 }
}

pub Side is Json

pub data Box { left: Int, top: Int, right: Int, bottom: Int }

// The nearest length that's on the grid.
pub fn snap(length: Int) -> Int { (length + grid / 2).floor_div(grid) * grid }

pub fn Point.moved(self, direction: Point, distance: Int) -> Point {
  Point { x: @x + direction.x * distance, y: @y + direction.y * distance }
}

pub fn Point.reversed(self) -> Point { Point { x: -@x, y: -@y } }

// How far this point is past `origin`, measured in one direction.
pub fn Point.past(self, origin: Point, direction: Point) -> Int {
  (@x - origin.x) * direction.x + (@y - origin.y) * direction.y
}

pub fn Box.between(a: Point, b: Point) -> Box {
  Box { left: min(a.x, b.x), top: min(a.y, b.y), right: max(a.x, b.x), bottom: max(a.y, b.y) }
}

// The smallest box that holds all the points, or none if there are none.
pub fn Box.around(points: [Point]) -> Box? {
  (xs, ys) = (points.map(point => point.x), points.map(point => point.y))
  Box { left: try xs.min(), top: try ys.min(), right: try xs.max(), bottom: try ys.max() }
}

pub fn Box.width(self) -> Int { @right - @left }
pub fn Box.height(self) -> Int { @bottom - @top }

pub fn Box.corners(self) -> List<Point> {
  [
    Point { x: @left, y: @top },
    Point { x: @right, y: @top },
    Point { x: @right, y: @bottom },
    Point { x: @left, y: @bottom },
  ]
}

pub fn Box.meets(self, other: Box) -> Bool {
  @left <= other.right and other.left <= @right and @top <= other.bottom and other.top <= @bottom
}

// Whether some part of the box is less than `distance` from the point.
pub fn Box.is_within(self, distance: Int, point: Point) -> Bool {
  across = point.x - point.x.clamp(@left, @right)
  down = point.y - point.y.clamp(@top, @bottom)
  across * across + down * down < distance * distance
}

expect [-15, -14, 4, 5].map(snap) == [-10, -10, 0, 10]

test "the distance to a box is measured to its nearest corner or edge" {
  box = Box { left: 0, top: 0, right: 100, bottom: 100 }
  expect box.is_within(1, Point { x: 50, y: 50 })
  expect box.is_within(51, Point { x: 130, y: 140 })
  expect not box.is_within(50, Point { x: 130, y: 140 })
}
