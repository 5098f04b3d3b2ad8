// How much of a face is open to the sky.
//
// Area is counted in patches, which are the four triangles that a grid square's diagonals cut it
// into. No roof's edge ever cuts a patch, so one spot in each tells which face catches its rain.
// The squares are in columns along the eave of a face's outline, and in rows up its slope.
import ./geometry { Point, grid }
import ./house { Surface, is_over }
import ./shape { Shape, is_under, spot }

part proofs/patches

// In square centimeters.
pub const patch_area = grid * grid / 4

// Whether the rain on a spot meets this face first, in the plan's own coordinates and without the
// code's help. The higher level is on top, or else the face that was drawn later.
pub spec fn catches(surfaces: [Surface], index: Int, x: Int, y: Int) -> Bool {
  0 <= index < surfaces.size
    and is_over(surfaces[index], x, y)
    and every position, other in surfaces {
      (other.level(), position) <= (surfaces[index].level(), index) or not is_over(other, x, y)
    }
}

spec fn catches_at(surfaces: [Surface], index: Int, along: Int, up: Int) -> Bool {
  if not (0 <= index < surfaces.size) { return false }
  (x, y) = spot(surfaces[index].outline, along, up)
  catches(surfaces, index, x, y)
}

spec fn caught_rows(surfaces: [Surface], index: Int, along: Int, up: Int) -> Int {
  if not (0 <= index < surfaces.size) { return 0 }
  range_list(0, surfaces[index].outline.depth / 10)
    .count(row => catches_at(surfaces, index, along, row * 10 + up))
}

// The slow way to count a column's open patches, by looking at every one.
pub spec fn caught_in(surfaces: [Surface], index: Int, column: Int) -> Int {
  caught_rows(surfaces, index, column * 10 + 5, 2)
    + caught_rows(surfaces, index, column * 10 + 8, 5)
    + caught_rows(surfaces, index, column * 10 + 5, 8)
    + caught_rows(surfaces, index, column * 10 + 2, 5)
}

// The columns that a face could reach, with a valley at each end.
pub spec fn columns_of(shape: Shape) -> List<Int> {
  range_list(-shape.depth / 10, (shape.length + shape.depth) / 10)
}

// How many patches a face catches the rain on.
pub spec fn caught_by(surfaces: [Surface], index: Int) -> Int {
  if not (0 <= index < surfaces.size) { return 0 }
  columns_of(surfaces[index].outline).sum(column => caught_in(surfaces, index, column))
}

// No two places on a plan are further apart than this. Sums that have a range are quicker in a
// browser.
type Near = Int where -200_000 <= it <= 200_000
type Unit = Int where -1 <= it <= 1

// One edge of a roof, as it's seen from the face that's being measured. A spot `along` that face
// and `up` it is inside the edge unless `margin + sideways * along + climb * up` is negative.
data Border { margin: Near, sideways: Unit, climb: Unit }

type Outline = [Border; 4]

spec fn is_behind(border: Border, along: Int, up: Int) -> Bool {
  border.margin + border.sideways * along + border.climb * up >= 0
}

spec fn is_inside(outline: Outline, along: Int, up: Int) -> Bool {
  every border in outline { is_behind(border, along, up) }
}

spec fn is_open(own: Outline, covers: [Outline], along: Int, up: Int) -> Bool {
  is_inside(own, along, up) and every cover in covers { not is_inside(cover, along, up) }
}

spec fn Sky.count_in(self, column: Int) -> Int {
  @count(column * 10 + 5, 2)
    + @count(column * 10 + 8, 5)
    + @count(column * 10 + 5, 8)
    + @count(column * 10 + 2, 5)
}

spec fn Sky.count(self, along: Int, up: Int) -> Int {
  range_list(@rows.from, @rows.to).count(row => is_open(@own, @covers, along, row * 10 + up))
}

data Rows { from: Near, to: Near }

// A face's own outline, and those of the roofs that may be over it.
data Sky { own: Outline, covers: List<Outline>, rows: Rows }

// The sky is open at just the spots where the face catches the rain.
spec fn Sky.is_over(self, surfaces: [Surface], index: Int) -> Bool {
  0 <= index < surfaces.size
    and @rows.from == 0
    and @rows.to == surfaces[index].outline.depth / 10
    and every along: Int {
      every up: Int {
        is_open(@own, @covers, along, up) == catches_at(surfaces, index, along, up)
      }
    }
}

fn sky_over(surfaces: [Surface], index: Size) -> Sky {
  claim result.is_over(surfaces, index)

  (own, bounds) = (surfaces[index], surfaces[index].outline.bounds())
  var covers = List<Outline>()
  for position, surface in surfaces {
    invariant every along: Int {
      every up: Int {
        (x, y) = spot(own.outline, along, up)
        if is_under(x, y, own.outline) {
          (any cover in covers { is_inside(cover, along, up) }) == any earlier in 0..position {
            (surfaces[earlier].level(), earlier) > (own.level(), index)
              and is_over(surfaces[earlier], x, y)
          }
        }
      }
    }

    is_above = surface.level() > own.level() or surface.level() == own.level() and position > index
    if is_above and not surface.is_gone and surface.outline.bounds().meets(bounds) {
      covers.push(outline_from(own.outline, surface.outline))
    }
  }

  // A face that's gone has nothing open.
  if own.is_gone { covers.push(outline_from(own.outline, own.outline)) }
  Sky {
    own: outline_from(own.outline, own.outline),
    covers,
    rows: Rows { from: 0, to: own.outline.depth / grid },
  }
}

fn outline_from(viewer: Shape, shape: Shape) -> Outline {
  claim every along: Int {
    every up: Int {
      (x, y) = spot(viewer, along, up)
      is_inside(result, along, up) == is_under(x, y, shape)
    }
  }

  here = shape.margins(viewer.point(0))
  (right, above) = (shape.margins(viewer.point(1)), shape.margins(viewer.point(0, up: 1)))
  [
    Border { margin: here[0], sideways: right[0] - here[0], climb: above[0] - here[0] },
    Border { margin: here[1], sideways: right[1] - here[1], climb: above[1] - here[1] },
    Border { margin: here[2], sideways: right[2] - here[2], climb: above[2] - here[2] },
    Border { margin: here[3], sideways: right[3] - here[3], climb: above[3] - here[3] },
  ]
}

// How many patches are open in each of these columns.
pub fn open_in_columns(surfaces: [Surface], index: Size, first: Int, end: Int) -> List<Size> {
  claim result.size == max(0, end - first)
  claim every i, count in result { count == caught_in(surfaces, index, first + i) }

  sky = sky_over(surfaces, index)
  var counts = List<Size>()
  for column in first..end {
    proof counts_the_same(sky, surfaces, index, column)
    counts.push(sky.open_in(column))
  }

  counts
}

fn Sky.open_in(self, column: Int) -> Size {
  claim result == @count_in(column)

  along = column * grid
  @open_rows(along + 5, 2)
    + @open_rows(along + 8, 5)
    + @open_rows(along + 5, 8)
    + @open_rows(along + 2, 5)
}

// In how many rows one spot is open. In the first row, it's this far `along` and `up`.
fn Sky.open_rows(self, along: Near, up: Near) -> Size {
  claim result == @count(along, up)

  var whole = rows_under(@own, along, up, @rows)
  if whole.from >= whole.to { return 0 }
  var covered = List<Rows>()
  for done, cover in @covers {
    invariant every row in @rows.from..@rows.to {
      is_open(@own, @covers[..done], along, row * 10 + up) == is_left(whole, covered, row)
    }

    rows = rows_under(cover, along, up, whole)
    if rows.from >= rows.to { continue }

    // Most covers just take rows off one end, and then there's nothing to sort.
    if covered.is_empty() and rows.to == whole.to {
      whole.to = rows.from
    } else if covered.is_empty() and rows.from == whole.from {
      whole.from = rows.to
    } else {
      covered.push(rows)
    }
  }

  covered.sort_by(rows => rows.from)
  prove every row in @rows.from..@rows.to {
    is_open(@own, @covers, along, row * 10 + up) == is_left(whole, covered, row)
  }

  proof counts_within(@rows, whole, covered)
  rows_left(whole, covered)
}

// Those of the rows in which the spot is inside an outline.
fn rows_under(outline: Outline, along: Near, up: Near, rows: Rows) -> Rows {
  claim rows.from <= result.from and result.to <= rows.to
  claim every row in rows.from..rows.to {
    (result.from <= row < result.to) == is_inside(outline, along, row * 10 + up)
  }

  var from = rows.from, to = rows.to
  for border in outline {
    steps = (border.margin + border.sideways * along + border.climb * up).floor_div(grid)
    if border.climb > 0 {
      from = max(from, -steps)
    } else if border.climb < 0 {
      to = min(to, steps + 1)
    } else if steps < 0 {
      to = min(to, from)
    }
  }

  Rows { from, to }
}

// How many rows of `whole` aren't covered. The covered ones are in order, and within it.
fn rows_left(whole: Rows, covered: [Rows]) -> Size {
  proved require whole.from <= whole.to and are_within(covered, whole)
  proved require every later, rows in covered {
    every earlier in 0..later { covered[earlier].from <= rows.from }
  }

  claim result == left_between(whole, covered, whole.from, whole.to)

  var count = 0, next = whole.from
  for done, rows in covered {
    invariant whole.from <= next <= whole.to
      and count == left_between(whole, covered, whole.from, next)
    invariant every earlier in covered[..done] { earlier.to <= next }

    proof counts_on(whole, covered, next, max(next, rows.from), max(next, rows.to))
    count += max(0, rows.from - next)
    next = max(next, rows.to)
  }

  count + whole.to - next
}
