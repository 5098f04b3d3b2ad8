// A slow, plain model of where rain falls. It's written from README.md, and calls none of the
// rules' code, so keep it that way.
import ./plan { Face }

type Spot = (Int, Int)

// One step along an eave from its left end, and one step up its slope.
fn axes(face: Face) -> (Spot, Spot) {
  match face.shape.side {
    :south => ((1, 0), (0, -1))
    :north => ((-1, 0), (0, 1))
    :east => ((0, -1), (-1, 0))
    :west => ((0, 1), (1, 0))
  }
}

fn spot_on(face: Face, along: Int, up: Int) -> Spot {
  (right, uphill) = axes(face)
  (face.shape.x + along * right.0 + up * uphill.0, face.shape.y + along * right.1 + up * uphill.1)
}

// A face's corners. Its hips may meet before it has its full depth.
fn polygon(face: Face) -> List<Spot> {
  shape = face.shape
  (left, right) = (inset(shape.left.name), inset(shape.right.name))
  var top: Int = shape.depth
  while (left + right) * top > shape.length { top -= 5 }
  [(0, 0), (Int(shape.length), 0), (shape.length - right * top, top), (left * top, top)].map(
    it => spot_on(face, it.0, it.1)
  )
}

table inset(edge: Str) -> Int {
  "hip"    => 1
  "valley" => -1
  else     => 0
}

fn is_in(corners: [Spot], spot: Spot) -> Bool {
  for index, from in corners {
    to = corners[(index + 1) % corners.size]
    if (to.0 - from.0) * (spot.1 - from.1) > (to.1 - from.1) * (spot.0 - from.0) { return false }
  }

  true
}

pub type Roofs { faces: List<Face>, polygons: List<List<Spot>> }

pub fn Roofs.new(faces: [Face]) -> Roofs { Roofs { faces, polygons: faces.map(polygon) } }

// The face and the 10 cm of its eave that get what falls on a spot from this height.
fn Roofs.hit(self, spot: Spot, height: Int) -> (Size, Size)? {
  var top: Size? = none
  for index, face in @faces {
    if face.height >= height or not is_in(@polygons[index], spot) { continue }
    if top is some(other) and @faces[other].height > face.height { continue }
    top = index
  }

  face = @faces[try top]
  right = axes(face).0
  along = (spot.0 - face.shape.x) * right.0 + (spot.1 - face.shape.y) * right.1
  (try top, along.clamp(0, face.shape.length - 1) / 10)
}

// Drops rain on each quarter of each grid square, and returns the square centimeters that drain to
// each 10 cm of each eave.
pub fn Roofs.areas(self) -> List<List<Int>> {
  var areas = @faces.map(face => List.filled(face.shape.length / 10, 0))
  corners = @polygons.flat_map(it => it)
  (xs, ys) = (corners.map(it => it.0.floor_div(10)), corners.map(it => it.1.floor_div(10)))
  for x in (xs.min() else 0)..=(xs.max() else 0) {
    for y in (ys.min() else 0)..=(ys.max() else 0) {
      for (dx, dy) in [(4, 1), (9, 4), (6, 9), (1, 6)] {
        if @hit((x * 10 + dx, y * 10 + dy), 9999) is some((face, step)) { areas[face][step] += 25 }
      }
    }
  }

  areas
}
