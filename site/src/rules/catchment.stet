// What rain falls on each roof face, and which roof catches water that's dropped from above.
//
// A face is cut into strips that run straight down its slope, one for each grid step of its eave as
// it was drawn.
import ./geometry { Point, grid }
import ./house { Surface, is_over }
import ./landing { drip_point }
import ./patches { caught_by, caught_in, columns_of, open_in_columns }
import ./shape { Shape, spot }

// One strip of one face, by their positions in the plan and along the eave.
pub data Strip { face: Size, index: Size }

pub fn strip_count(shape: Shape) -> Size { shape.length / grid }

// The strip that takes water which lands `along` this far. Past the ends of the eave, that's the
// nearest one, since a valley carries the water there.
fn strip_at(shape: Shape, along: Int) -> Size {
  along.floor_div(grid).clamp(0, strip_count(shape) - 1)
}

// The faces from the bottom one to the top. Where two overlap, the one on the higher level is on
// top, or else the one that was drawn later.
pub fn painting_order(surfaces: [Surface]) -> List<Size> {
  List.filled_by(surfaces.size, index => Size(index)).sorted_by(index => surfaces[index].level())
}

// For each strip of a face, how many of its patches are open to the sky. Rain that a roof above has
// already caught isn't counted again here.
pub fn open_patches(surfaces: [Surface], index: Size) -> List<Size> {
  require index < surfaces.size
  claim is_measure_of(result, surfaces, index)

  (shape, outline) = (surfaces[index].shape, surfaces[index].outline)
  (first, end) = (-outline.depth / grid, (outline.length + outline.depth) / grid)
  columns = open_in_columns(surfaces, index, first, end)
  inset = shape.along(outline.point(0)) / grid
  var patches = List.filled(strip_count(shape), Size(0))
  for done, count in columns {
    invariant patches.size == shape.length / 10
    invariant patches.sum()
      == range_list(first, first + done).sum(column => caught_in(surfaces, index, column))
    invariant every strip, total in patches {
      total == range_list(first, first + done)
        .sum(column => share(surfaces, index, column, strip, patches.size))
    }

    patches[strip_at(shape, (inset + first + done) * grid)] += count
  }

  patches
}

// The counts are of just the patches where this face catches the rain, and each is in its strip.
pub spec fn is_measure_of(patches: [Size], surfaces: [Surface], index: Int) -> Bool {
  0 <= index < surfaces.size
    and patches.size == surfaces[index].shape.length / 10
    and patches.sum() == caught_by(surfaces, index)
    and every strip, count in patches {
      count == columns_of(surfaces[index].outline)
        .sum(column => share(surfaces, index, column, strip, patches.size))
    }
}

// A strip gets its own column, and those beyond it if it's at an end of the eave. The columns are
// counted from the left end of the outline.
spec fn share(surfaces: [Surface], index: Int, column: Int, strip: Int, strips: Int) -> Int {
  surface = surfaces.get(index) else return 0
  own = along_eave(surface.shape, surface.outline.x, surface.outline.y) / 10 + column
  if max(0, min(own, strips - 1)) == strip { caught_in(surfaces, index, column) } else { 0 }
}

spec fn along_eave(shape: Shape, x: Int, y: Int) -> Int {
  match shape.side {
    :north => shape.x - x
    :south => x - shape.x
    :east => shape.y - y
    :west => y - shape.y
  }
}

// Of the faces that count, the one that's on top at a point.
pub fn top_face(surfaces: [Surface], point: Point, counts: fn(Surface) -> Bool) -> Size? {
  var found: Size? = none
  for index, surface in surfaces {
    is_topmost = if found is some(other) {
      surface.level() >= surfaces[other].level()
    } else {
      true
    }

    if counts(surface) and is_topmost and surface.contains(point) { found = index }
  }

  found
}

// Where water lands that's dropped from a height, in the plan's own coordinates and without the
// code's help. It's on the top one of the lower faces, in the strip that's downhill from the spot.
spec fn lands_on(landing: Strip?, x: Int, y: Int, height: Int, surfaces: [Surface]) -> Bool {
  strip = landing
    else return every other in surfaces { other.height >= height or not is_over(other, x, y) }
  surface = surfaces.get(strip.face) else return false
  surface.height < height
    and is_over(surface, x, y)
    and strip.index == max(0, min(along_eave(surface.shape, x, y), surface.shape.length - 1)) / 10
    and every position, other in surfaces {
      other.height >= height
        or (other.level(), position) <= (surface.level(), strip.face)
        or not is_over(other, x, y)
    }
}

// The same for water that leaves an eave, and falls in the middle of the next grid square.
pub spec fn falls_on(
  landing: Strip?,
  own: Surface,
  along: Int,
  out: Int,
  surfaces: [Surface],
) -> Bool {
  (x, y) = spot(own.shape, along + 5, -out - 5)
  lands_on(landing, x, y, own.height, surfaces)
}

// Where water goes from the bottom of a strip, if no gutter holds it.
spec fn is_next_after(landing: Strip?, own: Surface, along: Int, surfaces: [Surface]) -> Bool {
  if any gap in own.gaps { gap.from <= along < gap.to } {
    any gap in own.gaps { gap.from <= along < gap.to and landing == gap.foot }
  } else {
    falls_on(landing, own, along, 0, surfaces)
  }
}

// The strip that catches water dropped at a point from an eave of this height, or none if the
// water reaches the ground. It's always on a face with a lower eave, so water can't go in circles.
pub fn strip_below(surfaces: [Surface], point: Point, height: Int) -> Strip? {
  claim if result is some(strip) { surfaces[strip.face].height < height }
  claim lands_on(result, point.x, point.y, height, surfaces)

  face = try top_face(surfaces, point, it => it.height < height)
  shape = surfaces[face].shape
  Strip { face, index: strip_at(shape, shape.along(point)) }
}

// For each strip of each face, its open patches and what's below its eave. Where a join took the
// eave away, that's the foot of a valley. None of this changes when a downspout moves, so a search
// for a better place can reuse it.
pub data Survey { open_patches: List<List<Size>>, below: List<List<Strip?>> }

pub fn survey(surfaces: [Surface]) -> Survey {
  claim result.open_patches.size == surfaces.size
  claim every index, patches in result.open_patches { is_measure_of(patches, surfaces, index) }
  claim result.below.size == surfaces.size
  claim every index, landings in result.below {
    landings.size == surfaces[index].shape.length / 10 and every step, landing in landings {
      is_next_after(landing, surfaces[index], step * 10, surfaces)
    }
  }

  Survey {
    open_patches: List.filled_by(surfaces.size, index => open_patches(surfaces, index)),
    below: surfaces.map(surface => {
      List.filled_by(strip_count(surface.shape), index => {
        if surface.gap_at(index * grid) is some(gap) { return some(gap.foot) }
        strip_below(surfaces, drip_point(surface.shape, index * grid), surface.height)
      })
    }),
  }
}
