// What rain falls on each roof face, and which roof catches water that's dropped from above.
//
// A face is cut into strips that run straight down its slope, one for each grid step of its eave.
import ./geometry { Point, grid }
import ./plan { Face }
import ./shape { Shape, Span }

// One strip of one face, by their positions in the plan and along the eave.
pub data Strip { face: Size, index: Size }

pub fn strip_count(shape: Shape) -> Size { shape.length / grid }

// The strip that takes water which lands `along` this far. Past the ends of the eave, that's the
// nearest one, since a valley carries the water there.
fn strip_at(shape: Shape, along: Int) -> Size {
  along.floor_div(grid).clamp(0, strip_count(shape) - 1)
}

// Where two faces overlap, the one with the higher eave is on top, or else the one drawn later.
pub fn stacking_order(faces: [Face]) -> List<Size> {
  List.filled_by(faces.size, index => Size(index)).sorted_by(index => faces[index].height)
}

// For each strip of a face, how many centimeters of it are open to the sky. Rain that a roof above
// has already caught isn't counted again here.
pub fn open_lengths(faces: [Face], index: Size) -> List<Size> {
  shape = faces[index].shape
  order = stacking_order(faces)
  place = order.find(index) else panic("every face is in the order")
  covers = order[place + 1..].map(other => faces[other].shape)

  var lengths = List.filled(strip_count(shape), Size(0))
  first = min(0, shape.left.lean * shape.depth) + grid / 2
  end = shape.length - min(0, shape.right.lean * shape.depth)
  for along in first..end by grid {
    lengths[strip_at(shape, along)] += open_length(shape, along, covers)
  }

  lengths
}

fn open_length(shape: Shape, along: Int, covers: [Shape]) -> Size {
  (start, uphill) = (shape.point(along), shape.side.out.reversed())
  own = shape.crossing(start, uphill, shape.depth) else return 0
  covered = covers.filter_map(cover => cover.crossing(start, uphill, own.to))
  length_left(own, covered.sorted_by(span => span.from))
}

// How much of `whole` none of the spans cover. They're in order, and end within it.
fn length_left(whole: Span, covered: [Span]) -> Size {
  var length = 0, reached = whole.from
  for span in covered {
    length += max(0, span.from - reached)
    reached = max(reached, span.to)
  }

  length + whole.to - reached
}

// Of the faces that count, the one that's on top at a point.
pub fn top_face(faces: [Face], point: Point, counts: fn(Face) -> Bool) -> Size? {
  var found: Size? = none
  for index, face in faces {
    is_topmost = if found is some(other) { face.height >= faces[other].height } else { true }
    if counts(face) and is_topmost and face.shape.contains(point) { found = index }
  }

  found
}

// The strip that catches water dropped at a point from an eave of this height, or none if the
// water reaches the ground. It's always on a face with a lower eave, so water can't go in circles.
pub fn strip_below(faces: [Face], point: Point, height: Int) -> Strip? {
  claim if result is some(strip) { faces[strip.face].height < height }

  face = try top_face(faces, point, it => it.height < height)
  shape = faces[face].shape
  Strip { face, index: strip_at(shape, shape.along(point)) }
}

// For each strip of each face, its open length and what's below its eave. None of this changes when
// a downspout moves, so a search for a better place can reuse it.
pub data Survey { open_lengths: List<List<Size>>, below: List<List<Strip?>> }

pub fn survey(faces: [Face]) -> Survey {
  claim result.open_lengths.size == faces.size
  claim every index, lengths in result.open_lengths { lengths == open_lengths(faces, index) }

  Survey {
    open_lengths: List.filled_by(faces.size, index => open_lengths(faces, index)),
    below: faces.map(face => {
      List.filled_by(strip_count(face.shape), index => {
        strip_below(faces, drip_point(face.shape, index * grid), face.height)
      })
    }),
  }
}

// Water that leaves an eave falls in the middle of a grid square, and so never on a roof's very
// edge. This is the square that's to the right of `along`, and beyond `out`.
pub fn drip_point(shape: Shape, along: Int, out: Int = 0) -> Point {
  shape.point(along + grid / 2, up: -out - grid / 2)
}
