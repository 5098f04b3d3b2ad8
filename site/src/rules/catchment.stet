// What rain falls on each roof face, and which roof catches water that's dropped from above.
//
// A face is cut into strips that run straight down its slope, one for each grid step of its eave.
import ./geometry { Point, grid }
import ./patches { caught_by, caught_in, columns_of, open_in_columns }
import ./plan { Face }
import ./shape { Shape }

// One strip of one face, by their positions in the plan and along the eave.
pub data Strip { face: Size, index: Size }

pub fn strip_count(shape: Shape) -> Size { shape.length / grid }

// The strip that takes water which lands `along` this far. Past the ends of the eave, that's the
// nearest one, since a valley carries the water there.
fn strip_at(shape: Shape, along: Int) -> Size {
  along.floor_div(grid).clamp(0, strip_count(shape) - 1)
}

// Where two faces overlap, the one with the higher eave is on top, or else the one drawn later.
pub fn stacking_order(faces: [Face]) -> List<Size> {
  List.filled_by(faces.size, index => Size(index)).sorted_by(index => faces[index].height)
}

// For each strip of a face, how many of its patches are open to the sky. Rain that a roof above has
// already caught isn't counted again here.
pub fn open_patches(faces: [Face], index: Size) -> List<Size> {
  require index < faces.size
  claim is_measure_of(result, faces, index)

  shape = faces[index].shape
  (first, end) = (-shape.depth / grid, (shape.length + shape.depth) / grid)
  columns = open_in_columns(faces, index, first, end)
  var patches = List.filled(strip_count(shape), Size(0))
  for done, count in columns {
    invariant patches.size == shape.length / 10
    invariant patches.sum()
      == range_list(first, first + done).sum(column => caught_in(faces, index, column))
    invariant every strip, total in patches {
      total == range_list(first, first + done)
        .sum(column => share(faces, index, column, strip, patches.size))
    }

    patches[strip_at(shape, (first + done) * grid)] += count
  }

  patches
}

// The counts are of just the patches where this face catches the rain, and each is in its strip.
pub spec fn is_measure_of(patches: [Size], faces: [Face], index: Int) -> Bool {
  0 <= index < faces.size
    and patches.size == faces[index].shape.length / 10
    and patches.sum() == caught_by(faces, index)
    and every strip, count in patches {
      count == columns_of(faces[index].shape)
        .sum(column => share(faces, index, column, strip, patches.size))
    }
}

// A strip gets its own column, and those beyond it if it's at an end of the eave.
spec fn share(faces: [Face], index: Int, column: Int, strip: Int, strips: Int) -> Int {
  if max(0, min(column, strips - 1)) == strip { caught_in(faces, index, column) } else { 0 }
}

// Of the faces that count, the one that's on top at a point.
pub fn top_face(faces: [Face], point: Point, counts: fn(Face) -> Bool) -> Size? {
  var found: Size? = none
  for index, face in faces {
    is_topmost = if found is some(other) { face.height >= faces[other].height } else { true }
    if counts(face) and is_topmost and face.shape.contains(point) { found = index }
  }

  found
}

// The strip that catches water dropped at a point from an eave of this height, or none if the
// water reaches the ground. It's always on a face with a lower eave, so water can't go in circles.
pub fn strip_below(faces: [Face], point: Point, height: Int) -> Strip? {
  claim if result is some(strip) { faces[strip.face].height < height }

  face = try top_face(faces, point, it => it.height < height)
  shape = faces[face].shape
  Strip { face, index: strip_at(shape, shape.along(point)) }
}

// For each strip of each face, its open patches and what's below its eave. None of this changes
// when a downspout moves, so a search for a better place can reuse it.
pub data Survey { open_patches: List<List<Size>>, below: List<List<Strip?>> }

pub fn survey(faces: [Face]) -> Survey {
  claim result.open_patches.size == faces.size
  claim every index, patches in result.open_patches { is_measure_of(patches, faces, index) }

  Survey {
    open_patches: List.filled_by(faces.size, index => open_patches(faces, index)),
    below: faces.map(face => {
      List.filled_by(strip_count(face.shape), index => {
        strip_below(faces, drip_point(face.shape, index * grid), face.height)
      })
    }),
  }
}

// Water that leaves an eave falls in the middle of a grid square, and so never on a roof's very
// edge. This is the square that's to the right of `along`, and beyond `out`.
pub fn drip_point(shape: Shape, along: Int, out: Int = 0) -> Point {
  shape.point(along + grid / 2, up: -out - grid / 2)
}
