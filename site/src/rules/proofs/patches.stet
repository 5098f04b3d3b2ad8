// That counting rows by their ends gives what looking at each one would.
part of patches

spec fn are_within(covered: [Rows], whole: Rows) -> Bool {
  every rows in covered { whole.from <= rows.from < rows.to <= whole.to }
}

spec fn is_left(whole: Rows, covered: [Rows], row: Int) -> Bool {
  whole.from <= row < whole.to and every rows in covered { not (rows.from <= row < rows.to) }
}

spec fn left_between(whole: Rows, covered: [Rows], from: Int, to: Int) -> Int {
  range_list(from, to).count(row => is_left(whole, covered, row))
}

// The count goes on over a gap from `next`, and then over covered rows from `gap_end`.
proof fn counts_on(whole: Rows, covered: [Rows], next: Int, gap_end: Int, end: Int) {
  require whole.from <= next <= gap_end <= end
  require every row in next..gap_end { is_left(whole, covered, row) }
  require every row in gap_end..end { not is_left(whole, covered, row) }
  claim left_between(whole, covered, whole.from, end)
    == left_between(whole, covered, whole.from, next) + gap_end - next

  range_list_join(whole.from, next, gap_end)
  range_list_join(whole.from, gap_end, end)
}

proof fn counts_within(all: Rows, whole: Rows, covered: [Rows]) {
  require all.from <= whole.from <= whole.to <= all.to
  claim left_between(whole, covered, all.from, all.to)
    == left_between(whole, covered, whole.from, whole.to)

  range_list_join(all.from, whole.from, whole.to)
  range_list_join(all.from, whole.to, all.to)
}

proof fn counts_the_same(sky: Sky, surfaces: [Surface], index: Int, column: Int) {
  require sky.is_over(surfaces, index)
  claim if -20_000 <= column <= 20_000 {
    sky.count_in(column) == caught_in(surfaces, index, column)
  }
}

// The rain on a spot is caught by exactly one face, if any is over it.
pub proof fn one_face_catches_each_spot(surfaces: [Surface], x: Int, y: Int) {
  claim every a in 0..surfaces.size {
    every b in 0..a {
      not (catches(surfaces, a, x, y) and catches(surfaces, b, x, y))
    }
  }

  claim (any surface in surfaces { is_over(surface, x, y) })
    == any index in 0..surfaces.size { catches(surfaces, index, x, y) }

  if surfaces.size > 0 {
    one_face_catches_each_spot(surfaces[..surfaces.size - 1], x, y)
  }
}

// Which patch a spot is in, by the grid lines and the diagonals that it's between.
spec fn patch_of(x: Int, y: Int) -> (Int, Int, Int, Int) {
  (x.floor_div(10), y.floor_div(10), (x + y).floor_div(10), (x - y).floor_div(10))
}

spec fn is_between_patches(x: Int, y: Int) -> Bool {
  x % 10 == 0 or y % 10 == 0 or (x + y) % 10 == 0 or (x - y) % 10 == 0
}

// So it doesn't matter which spot of a patch is looked at.
pub proof fn no_edge_cuts_a_patch(shape: Shape, a: Point, b: Point) {
  require not is_between_patches(a.x, a.y) and not is_between_patches(b.x, b.y)
  require patch_of(a.x, a.y) == patch_of(b.x, b.y)
  claim is_under(a.x, a.y, shape) == is_under(b.x, b.y, shape)

  prove is_under(a.x, a.y, shape) == is_under(b.x, b.y, shape) by { cases shape.side }
}

// No part of a face is outside the columns and rows that are counted.
pub proof fn the_columns_hold_the_face(shape: Shape, along: Int, up: Int) {
  spec at = spot(shape, along, up)
  claim if is_under(at.0, at.1, shape) {
    -shape.depth <= along <= shape.length + shape.depth and 0 <= up <= shape.depth
  }
}
