// The outline of one roof face, seen from above.
//
// Places on a face are measured from the left end of its eave: `along` the eave, and `up` the
// slope. Water runs straight down the slope, so it keeps its `along`.
import json { Json }
import ./geometry { Box, Coordinate, Point, Side, grid }

pub const min_extent = 50
pub const max_extent = 4000

pub type Extent = Int where min_extent <= it <= max_extent and it % grid == 0

// How a face ends at its left or right. `lean` is how far that edge moves toward the middle of the
// face for each centimeter up the slope.
pub table Edge | label: Str | lean: Int {
  gable        | "Straight" | 0
  hip          | "Hip"      | 1
  valley       | "Valley"   | -1
}

pub Edge is Json

// The edges of a face that can have a wall under them. An end only has one if it's a gable.
pub type Wall = eave | left | right
pub Wall is Json

// A wall's line on the plan. A place on it is measured `along` from its `start`, which for a gable
// is at the eave, and nothing can be further along than `last`. `out` points away from the face.
pub data Frontage { start: Point, along: Point, out: Point, last: Int }

pub fn Frontage.point(self, at: Int) -> Point { @start.moved(@along, at) }
pub fn Frontage.place_of(self, point: Point) -> Int { point.past(@start, @along) }
pub fn Frontage.distance_out(self, point: Point) -> Int { point.past(@start, @out) }

// (x, y) is the left end of the eave, and `side` is the way that the face slopes.
pub data Shape is Json {
  x: Coordinate,
  y: Coordinate,
  side: Side,
  length: Extent,
  depth: Extent,
  left: Edge = :gable,
  right: Edge = :gable,
}

// A part of a line, by the distances of its ends from the line's start.
pub data Span { from: Int, to: Int }

pub fn Shape.point(self, along: Int, up: Int = 0) -> Point {
  claim (result.x, result.y) == spot(self, along, up)

  Point { x: @x, y: @y }.moved(@side.along, along).moved(@side.out, -up)
}

pub fn Shape.along(self, point: Point) -> Int { point.past(Point { x: @x, y: @y }, @side.along) }
pub fn Shape.up(self, point: Point) -> Int { -point.past(Point { x: @x, y: @y }, @side.out) }

// How far up the slope the face goes. That's less than its depth if its edges meet first.
pub fn Shape.reach(self) -> Int {
  narrowing = @left.lean + @right.lean
  if narrowing > 0 { min(@depth, @length / narrowing) } else { @depth }
}

pub fn Shape.has_wall(self, wall: Wall) -> Bool {
  match wall {
    :eave => true
    :left => @left == :gable
    :right => @right == :gable
  }
}

// Nothing goes at a corner of the eave, where it would belong to two walls. But a gable goes on
// past the ridge, so a door can be right under that.
pub fn Shape.frontage(self, wall: Wall) -> Frontage {
  (along, out, up) = (@side.along, @side.out, @side.out.reversed())
  match wall {
    :eave => Frontage { start: @point(0), along, out, last: @length - grid }
    :left => Frontage { start: @point(0), along: up, out: along.reversed(), last: @reach() }
    :right => Frontage { start: @point(@length), along: up, out: along, last: @reach() }
  }
}

// The eave's left and right ends, and then the ridge's right and left ends.
pub fn Shape.corners(self) -> List<Point> {
  reach = @reach()
  [
    @point(0),
    @point(@length),
    @point(@length - @right.lean * reach, up: reach),
    @point(@left.lean * reach, up: reach),
  ]
}

// How far inside each of the four edges a point is. It's outside if any of them is negative.
pub fn Shape.margins(self, point: Point) -> [Int; 4] {
  (along, up) = (@along(point), @up(point))
  [up, @depth - up, along - @left.lean * up, @length - along - @right.lean * up]
}

// A box that holds the whole face.
pub fn Shape.bounds(self) -> Box {
  claim every x: Int {
    every y: Int {
      if is_under(x, y, self) {
        result.left <= x <= result.right and result.top <= y <= result.bottom
      }
    }
  }

  (first, last) = (min(0, @left.lean * @depth), @length - min(0, @right.lean * @depth))
  Box.between(@point(first), @point(last, up: @depth))
}

// Whether a face is over a spot, in the plan's own coordinates and without the code's help.
pub spec fn is_under(x: Int, y: Int, shape: Shape) -> Bool {
  (along, up) = match shape.side {
    :north => (shape.x - x, y - shape.y)
    :south => (x - shape.x, shape.y - y)
    :east => (shape.y - y, shape.x - x)
    :west => (y - shape.y, x - shape.x)
  }

  0 <= up <= shape.depth and shape.left.lean * up <= along <= shape.length - shape.right.lean * up
}

// Edges run between points of the grid. So on the line between the middles of two squares that are
// side by side, a face is only over a spot if it's over one of those.
pub proof fn is_under_a_middle(x: Int, y: Int, shape: Shape) {
  (west, north) = (x - (x - 5).floor_mod(10), y - (y - 5).floor_mod(10))
  claim if is_under(x, y, shape) and y == north {
    is_under(west, y, shape) or is_under(west + 10, y, shape)
  }

  claim if is_under(x, y, shape) and x == west {
    is_under(x, north, shape) or is_under(x, north + 10, shape)
  }
}

// The spot on the plan that's this far along a face's eave and up its slope, in the same way.
pub spec fn spot(shape: Shape, along: Int, up: Int) -> (Int, Int) {
  match shape.side {
    :north => (shape.x - along, shape.y + up)
    :south => (shape.x + along, shape.y - up)
    :east => (shape.x - up, shape.y - along)
    :west => (shape.x + up, shape.y + along)
  }
}

pub fn Shape.contains(self, point: Point) -> Bool {
  claim result == is_under(point.x, point.y, self)

  (along, up) = (@along(point), @up(point))
  0 <= up <= @depth and @left.lean * up <= along <= @length - @right.lean * up
}

// The part of a line that's on the face. The line runs from `start` in a compass direction, and is
// `length` long.
pub fn Shape.crossing(self, start: Point, direction: Point, length: Int) -> Span? {
  var from = 0, to = length
  further = @margins(start.moved(direction, 1))
  for index, margin in @margins(start) {
    // Every edge is square or at 45 degrees, so a margin changes by 1 for each centimeter or not
    // at all.
    if further[index] > margin {
      from = max(from, -margin)
    } else if further[index] < margin {
      to = min(to, margin)
    } else if margin < 0 {
      return none
    }
  }

  if from < to { Span { from, to } } else { none }
}
