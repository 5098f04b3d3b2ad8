// What rain falls on each roof face, and which roof catches water that's dropped from above.
//
// A face is cut into strips that run straight down its slope, one for each grid step of its eave.
import ./geometry { Point, grid }
import ./patches { caught_by, caught_in, columns_of, open_in_columns }
import ./plan { Face }
import ./shape { Shape, is_under, spot }

// One strip of one face, by their positions in the plan and along the eave.
pub data Strip { face: Size, index: Size }

pub fn strip_count(shape: Shape) -> Size { shape.length / grid }

// The strip that takes water which lands `along` this far. Past the ends of the eave, that's the
// nearest one, since a valley carries the water there.
fn strip_at(shape: Shape, along: Int) -> Size {
  along.floor_div(grid).clamp(0, strip_count(shape) - 1)
}

// Where two faces overlap, the one with the higher eave is on top, or else the one drawn later.
pub fn stacking_order(faces: [Face]) -> List<Size> {
  List.filled_by(faces.size, index => Size(index)).sorted_by(index => faces[index].height)
}

// For each strip of a face, how many of its patches are open to the sky. Rain that a roof above has
// already caught isn't counted again here.
pub fn open_patches(faces: [Face], index: Size) -> List<Size> {
  require index < faces.size
  claim is_measure_of(result, faces, index)

  shape = faces[index].shape
  (first, end) = (-shape.depth / grid, (shape.length + shape.depth) / grid)
  columns = open_in_columns(faces, index, first, end)
  var patches = List.filled(strip_count(shape), Size(0))
  for done, count in columns {
    invariant patches.size == shape.length / 10
    invariant patches.sum()
      == range_list(first, first + done).sum(column => caught_in(faces, index, column))
    invariant every strip, total in patches {
      total == range_list(first, first + done)
        .sum(column => share(faces, index, column, strip, patches.size))
    }

    patches[strip_at(shape, (first + done) * grid)] += count
  }

  patches
}

// The counts are of just the patches where this face catches the rain, and each is in its strip.
pub spec fn is_measure_of(patches: [Size], faces: [Face], index: Int) -> Bool {
  0 <= index < faces.size
    and patches.size == faces[index].shape.length / 10
    and patches.sum() == caught_by(faces, index)
    and every strip, count in patches {
      count == columns_of(faces[index].shape)
        .sum(column => share(faces, index, column, strip, patches.size))
    }
}

// A strip gets its own column, and those beyond it if it's at an end of the eave.
spec fn share(faces: [Face], index: Int, column: Int, strip: Int, strips: Int) -> Int {
  if max(0, min(column, strips - 1)) == strip { caught_in(faces, index, column) } else { 0 }
}

// Of the faces that count, the one that's on top at a point.
pub fn top_face(faces: [Face], point: Point, counts: fn(Face) -> Bool) -> Size? {
  var found: Size? = none
  for index, face in faces {
    is_topmost = if found is some(other) { face.height >= faces[other].height } else { true }
    if counts(face) and is_topmost and face.shape.contains(point) { found = index }
  }

  found
}

// Where water lands that's dropped from a height, in the plan's own coordinates and without the
// code's help. It's on the top one of the lower faces, in the strip that's downhill from the spot.
spec fn lands_on(landing: Strip?, x: Int, y: Int, height: Int, faces: [Face]) -> Bool {
  strip = landing
    else return every face in faces { face.height >= height or not is_under(x, y, face.shape) }
  face = faces.get(strip.face) else return false
  along = match face.shape.side {
    :north => face.shape.x - x
    :south => x - face.shape.x
    :east => face.shape.y - y
    :west => y - face.shape.y
  }

  face.height < height
    and is_under(x, y, face.shape)
    and strip.index == max(0, min(along, face.shape.length - 1)) / 10
    and every position, other in faces {
      other.height >= height
        or (other.height, position) <= (face.height, strip.face)
        or not is_under(x, y, other.shape)
    }
}

// The same for water that leaves an eave, and falls in the middle of the next grid square.
pub spec fn falls_on(landing: Strip?, own: Face, along: Int, out: Int, faces: [Face]) -> Bool {
  (x, y) = spot(own.shape, along + 5, -out - 5)
  lands_on(landing, x, y, own.height, faces)
}

// The strip that catches water dropped at a point from an eave of this height, or none if the
// water reaches the ground. It's always on a face with a lower eave, so water can't go in circles.
pub fn strip_below(faces: [Face], point: Point, height: Int) -> Strip? {
  claim if result is some(strip) { faces[strip.face].height < height }
  claim lands_on(result, point.x, point.y, height, faces)

  face = try top_face(faces, point, it => it.height < height)
  shape = faces[face].shape
  Strip { face, index: strip_at(shape, shape.along(point)) }
}

// For each strip of each face, its open patches and what's below its eave. None of this changes
// when a downspout moves, so a search for a better place can reuse it.
pub data Survey { open_patches: List<List<Size>>, below: List<List<Strip?>> }

pub fn survey(faces: [Face]) -> Survey {
  claim result.open_patches.size == faces.size
  claim every index, patches in result.open_patches { is_measure_of(patches, faces, index) }
  claim result.below.size == faces.size
  claim every index, landings in result.below {
    landings.size == faces[index].shape.length / 10
      and every step, landing in landings { falls_on(landing, faces[index], step * 10, 0, faces) }
  }

  Survey {
    open_patches: List.filled_by(faces.size, index => open_patches(faces, index)),
    below: faces.map(face => {
      List.filled_by(strip_count(face.shape), index => {
        strip_below(faces, drip_point(face.shape, index * grid), face.height)
      })
    }),
  }
}

// Water that leaves an eave falls in the middle of a grid square, and so never on a roof's very
// edge. This is the square that's to the right of `along`, and beyond `out`.
pub fn drip_point(shape: Shape, along: Int, out: Int = 0) -> Point {
  shape.point(along + grid / 2, up: -out - grid / 2)
}
