// How much of a face is open to the sky.
//
// Area is counted in patches, which are the four triangles that a grid square's diagonals cut it
// into. No roof's edge ever cuts a patch, so one spot in each tells which face catches its rain.
// The squares are in columns along a face's eave, and in rows up its slope.
import ./geometry { grid }
import ./plan { Face }
import ./shape { Shape }

// In square centimeters.
pub const patch_area = grid * grid / 4

// No two places on a plan are further apart than this. Sums that have a range are quicker in a
// browser.
type Near = Int where -200_000 <= it <= 200_000
type Unit = Int where -1 <= it <= 1

// One edge of a roof, as it's seen from the face that's being measured. A spot `along` that face
// and `up` it is inside the edge unless `margin + sideways * along + climb * up` is negative.
data Border { margin: Near, sideways: Unit, climb: Unit }

type Outline = [Border; 4]

data Rows { from: Near, to: Near }

// A face's own outline, and those of the roofs that may be over it.
pub type Sky { own: Outline, covers: List<Outline>, rows: Rows }

pub fn sky_over(faces: [Face], index: Size) -> Sky {
  (own, bounds) = (faces[index], faces[index].shape.bounds())
  var covers = List<Outline>()
  for position, face in faces {
    is_above = face.height > own.height or face.height == own.height and position > index
    if is_above and face.shape.bounds().meets(bounds) {
      covers.push(outline_from(own.shape, face.shape))
    }
  }

  Sky {
    own: outline_from(own.shape, own.shape),
    covers,
    rows: Rows { from: 0, to: own.shape.depth / grid },
  }
}

fn outline_from(viewer: Shape, shape: Shape) -> Outline {
  here = shape.margins(viewer.point(0))
  (right, above) = (shape.margins(viewer.point(1)), shape.margins(viewer.point(0, up: 1)))
  [
    Border { margin: here[0], sideways: right[0] - here[0], climb: above[0] - here[0] },
    Border { margin: here[1], sideways: right[1] - here[1], climb: above[1] - here[1] },
    Border { margin: here[2], sideways: right[2] - here[2], climb: above[2] - here[2] },
    Border { margin: here[3], sideways: right[3] - here[3], climb: above[3] - here[3] },
  ]
}

// How many patches are open in one column.
pub fn Sky.open_in(self, column: Int) -> Size {
  along = column * grid
  @open_rows(along + 5, 2)
    + @open_rows(along + 8, 5)
    + @open_rows(along + 5, 8)
    + @open_rows(along + 2, 5)
}

// In how many rows one spot is open. In the first row, it's this far `along` and `up`.
fn Sky.open_rows(self, along: Near, up: Near) -> Size {
  var whole = rows_under(@own, along, up, @rows)
  if whole.from >= whole.to { return 0 }
  var covered = List<Rows>()
  for cover in @covers {
    rows = rows_under(cover, along, up, whole)
    if rows.from >= rows.to { continue }

    // Most covers just take rows off one end, and then there's nothing to sort.
    if covered.is_empty() and rows.to == whole.to {
      whole.to = rows.from
    } else if covered.is_empty() and rows.from == whole.from {
      whole.from = rows.to
    } else {
      covered.push(rows)
    }
  }

  covered.sort_by(rows => rows.from)
  rows_left(whole, covered)
}

// Those of the rows in which the spot is inside an outline.
fn rows_under(outline: Outline, along: Near, up: Near, rows: Rows) -> Rows {
  var from = rows.from, to = rows.to
  for border in outline {
    steps = (border.margin + border.sideways * along + border.climb * up).floor_div(grid)
    if border.climb > 0 {
      from = max(from, -steps)
    } else if border.climb < 0 {
      to = min(to, steps + 1)
    } else if steps < 0 {
      to = from
    }
  }

  Rows { from, to }
}

// How many rows of `whole` aren't covered. The covered ones are in order, and within it.
fn rows_left(whole: Rows, covered: [Rows]) -> Size {
  var count = 0, next = whole.from
  for rows in covered {
    count += max(0, rows.from - next)
    next = max(next, rows.to)
  }

  count + whole.to - next
}
