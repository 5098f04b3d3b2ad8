// The geometry behind the plan's picture, as SVG points and paths.
import ../rules/catchment { top_face }
import ../rules/geometry { Box, Point, grid }
import ../rules/gutters { Gutter, Leg }
import ../rules/house { Surface }
import ../rules/plan { Face }
import ../rules/shape { Shape, Wall }
import ../rules/storm { StepFlow }

// How many places across a face, and down it, are tried for its name.
const spot_tries = 16

// A position that needn't be on a whole centimeter.
pub data Dot { x: F64, y: F64 }

pub fn Dot.at(point: Point) -> Dot { Dot { x: F64(point.x), y: F64(point.y) } }

// The position that's `out` beyond a place on the eave, or on a gable.
pub fn beside(shape: Shape, along: Int, out: F64, wall: Wall = :eave) -> Dot {
  frontage = shape.frontage(wall)
  (point, direction) = (frontage.point(along), frontage.out)
  Dot { x: F64(point.x) + F64(direction.x) * out, y: F64(point.y) + F64(direction.y) * out }
}

pub fn Dot.text(self) -> Text { "{@x.to_fixed(1)},{@y.to_fixed(1)}" }

pub fn points(corners: [Point]) -> Text { corners.map(it => "{it.x},{it.y}").join(" ") }

pub fn line(from: Point, to: Point) -> Text { "M{from.x},{from.y}L{to.x},{to.y}" }

// A whole gutter as one line, so that its corners are mitered.
pub fn course(faces: [Face], gutter: Gutter) -> Text {
  start = faces[gutter.eaves[0].face].shape.point(gutter.eaves[0].from)
  ends = gutter.eaves.map(eave => faces[eave.face].shape.point(eave.from + eave.length))
  "M{points([start] + ends)}" + if gutter.is_loop { "Z" } else { "" }
}

// The part of a face that drains to a length of its eave. One at an end of the eave gets the valley
// that's beyond it.
pub fn catchment_of(surface: Surface, from: Int, to: Int) -> List<Point> {
  shape = surface.shape
  var corners = surface.outline.corners()
  if from > 0 {
    corners = clipped(corners, shape.point(from), shape.side.along)
  }

  if to < shape.length {
    corners = clipped(corners, shape.point(to), shape.side.along.reversed())
  }

  corners
}

// The part of a polygon that's past `origin` in one direction.
fn clipped(corners: [Point], origin: Point, direction: Point) -> List<Point> {
  var kept = List<Point>()
  for index, corner in corners {
    next = corners[(index + 1) % corners.size]
    (here, there) = (corner.past(origin, direction), next.past(origin, direction))
    if here >= 0 { kept.push(corner) }
    if here * there < 0 {
      kept.push(Point {
        x: corner.x + (next.x - corner.x) * here / (here - there),
        y: corner.y + (next.y - corner.y) * here / (here - there),
      })
    }
  }

  kept
}

// Lines down the slope, for the rain to run along.
pub fn rain_streaks(shape: Shape) -> Text {
  var path = ""
  for along in 35..shape.length by 70 {
    span = shape.crossing(shape.point(along), shape.side.out.reversed(), shape.depth) else continue

    // The lines start at different heights, so that their dashes aren't in step.
    top = span.to - along * 37 % 50
    if top > 30 {
      path += line(shape.point(along, up: top), shape.point(along))
    }
  }

  path
}

// The water in a leg of gutter, which is `width` across where the gutter is full.
pub fn stream(shape: Shape, leg: Leg, steps: [StepFlow], capacity: Int, width: F64) -> Text {
  var near = List<Text>(), far = List<Text>()
  for at in leg.from..leg.to by grid {
    half = width / 2.0 * (F64(steps[at / grid].passed) / F64(max(capacity, 1))).sqrt()
    for along in [at, at + grid] {
      near.push(beside(shape, along, half).text())
      far.push(beside(shape, along, -half).text())
    }
  }

  (near + far.reversed()).join(" ")
}

// Lines out from the eave, up to `length` pixels long, wherever water falls over its edge.
pub fn spills(surface: Surface, steps: [StepFlow], length: F64, pixel: F64) -> Text {
  shape = surface.shape
  var path = "", next = 0.0
  for index, step in steps {
    along = index * grid + grid / 2
    if step.spilled == 0 or F64(along) < next or surface.gap_at(along) is not none { continue }

    // The lines are kept apart at any zoom, and start unevenly so that their drops aren't in step.
    next = F64(along) + 6.0 * pixel
    stagger = F64(index * index % 7)
    (from, to) =
      (beside(shape, along, stagger * pixel), beside(shape, along, (length - stagger) * pixel))
    path += "M{from.text()}L{to.text()}"
  }

  path
}

// Where a face's name goes.
pub fn middle(shape: Shape) -> Point {
  up = shape.reach() * 2 / 5
  shape.point((shape.length + (shape.left.lean - shape.right.lean) * up) / 2, up: up)
}

// The spot nearest to a face's middle where it's open to the sky all round a name of this size, if
// there's one. In a squeeze, the name's corners may go over other faces.
pub fn open_spot(
  surfaces: [Surface],
  face: Size,
  width: Int,
  height: Int,
  is_squeezed: Bool,
) -> Point? {
  outline = surfaces[face].outline
  (usual, box) = (middle(outline), try Box.around(outline.corners()))
  if width > box.width() or height > box.height() { return none }

  var edges = List<Point>()
  for across in -2..=2 {
    for down in -1..=1 {
      if not is_squeezed or across * down == 0 {
        edges.push(Point { x: across * width / 4, y: down * height / 2 })
      }
    }
  }

  if is_open_round(surfaces, face, usual, edges) { return usual }

  var spots = List<Point>()
  for across in 1..spot_tries {
    for down in 1..spot_tries {
      spots.push(Point {
        x: box.left + box.width() * across / spot_tries,
        y: box.top + box.height() * down / spot_tries,
      })
    }
  }

  spots
    .sorted_by(spot => F64(spot.x - usual.x).hypot(F64(spot.y - usual.y)).sort_key())
    .first_where(spot => is_open_round(surfaces, face, spot, edges))
}

// Most spots are too near the face's own edge, which is quicker to see than what's over it.
fn is_open_round(surfaces: [Surface], face: Size, spot: Point, offsets: [Point]) -> Bool {
  offsets.all(offset => surfaces[face].contains(spot.moved(offset, 1)))
    and offsets.all(offset => top_face(surfaces, spot.moved(offset, 1), _ => true) == face)
}

test "a catchment is cut square to the eave, and keeps its hip or its valley" {
  shape = Shape { x: 0, y: 0, side: :south, length: 600, depth: 300, left: :hip, right: :valley }
  surface = Surface { shape, height: 250, outline: shape }
  expect points(catchment_of(surface, 0, 200)) == "0,0 200,0 200,-200"
  expect points(catchment_of(surface, 400, 600)) == "400,0 600,0 900,-300 400,-300"
}
