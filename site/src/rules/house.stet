// A plan with its wings joined. The plan stays as it was drawn, and this is worked out from it.
//
// A place on a face is still measured along its eave as it was drawn, so a face and its fixtures
// are the same here as on the plan.
import ./catchment { Strip }
import ./geometry { Point, grid }
import ./joins { Join, joins_of }
import ./plan { Face, Fixture, Height, Id, Plan }
import ./shape { Extent, Shape, is_under }

// A part of an eave that a join took away. What runs down to it goes along a valley to the `foot`.
pub data Gap { from: Int, to: Int, foot: Strip } where from < to

// What there is of a face. Its `shape` is as it was drawn, and its `outline` is what it covers now,
// unless it's gone. One that's raised is over the others of its height.
pub data Surface {
  shape: Shape,
  height: Height,
  outline: Shape,
  is_gone: Bool = false,
  is_raised: Bool = false,
  gaps: List<Gap> = [],
}

// A part of an eave that's left, which is all of it if nothing is joined there. `face` is a
// position in the plan.
pub data Piece { face: Size, from: Size, length: Extent } where from % grid == 0

pub fn Piece.to(self) -> Int { @from + @length }

// There's a surface for each face. The pieces of roofs that are joined are listed together.
pub type House {
  pub readonly plan: Plan,
  pub readonly joins: List<Join>,
  pub readonly surfaces: List<Surface>,
  pub readonly pieces: List<Piece>,
}
  claim are_surfaces_of(@surfaces, @plan.faces)
  claim every face, surface in @surfaces { is_only_cut_by(@joins, face, surface) }
  // No piece is on a part that a join took away, and all the rest of each eave is in just one.
  claim every piece in @pieces {
    piece.face < @surfaces.size and is_clear_of_gaps(piece.from, piece.to(), @surfaces[piece.face])
  }
  claim every join in @joins {
    every piece in @pieces {
      piece.face != join.face or piece.to() <= join.from or join.to <= piece.from
    }
  }
  claim every face, surface in @surfaces { make_up_the_rest(@pieces, face, surface) }

spec fn are_surfaces_of(surfaces: [Surface], faces: [Face]) -> Bool {
  surfaces.size == faces.size and every index, face in faces {
    surfaces[index].shape == face.shape and surfaces[index].height == face.height
  }
}

// A face that's no wing's is all there, and so is its eave if it has no wing on it.
spec fn is_only_cut_by(joins: [Join], face: Size, surface: Surface) -> Bool {
  (any join in joins { join.wing.faces.has(face) })
    or surface.outline == surface.shape
      and not surface.is_gone
      and (surface.gaps.is_empty() or any join in joins { join.face == face })
}

pub spec fn is_clear_of_gaps(from: Int, to: Int, surface: Surface) -> Bool {
  to <= surface.shape.length and every gap in surface.gaps { to <= gap.from or gap.to <= from }
}

spec fn make_up_the_rest(pieces: [Piece], face: Int, surface: Surface) -> Bool {
  every at in 0..surface.shape.length { is_accounted_for(at, pieces, face, surface) }
}

spec fn is_accounted_for(at: Int, pieces: [Piece], face: Int, surface: Surface) -> Bool {
  (any gap in surface.gaps { gap.from <= at < gap.to })
    or pieces.count(piece => piece.face == face and piece.from <= at < piece.to()) == 1
}

// All of the eave across the wing's width is in gaps.
spec fn is_cut_across(surface: Surface, join: Join) -> Bool {
  (any gap in surface.gaps { gap.from == join.from and gap.to == join.ridge })
    and any gap in surface.gaps { gap.from == join.ridge and gap.to == join.to }
}

pub fn House.new(take plan: Plan) -> House {
  claim result.plan == plan

  joins = joins_of(plan.faces)
  surfaces = surfaces_of(plan.faces, joins)
  var pieces = List<Piece>()
  for face, surface in surfaces {
    invariant every piece in pieces {
      piece.face < face and is_clear_of_gaps(piece.from, piece.to(), surfaces[piece.face])
    }

    invariant every done in 0..face { make_up_the_rest(pieces, done, surfaces[done]) }

    pieces.append(pieces_left(face, surface))
  }

  // Where gutters meet at a point, the first piece is taken, and a house should keep to itself.
  pieces.sort_by(piece => first_of_house(joins, piece.face))
  House { plan, joins, surfaces, pieces }
}

fn first_of_house(joins: [Join], face: Size) -> Size {
  own = joins.first_where(it => it.wing.faces.has(face) or it.host.faces.has(face)) else return face
  own.host.faces[0]
}

fn surfaces_of(faces: [Face], joins: [Join]) -> List<Surface> {
  claim are_surfaces_of(result, faces)
  claim every index, surface in result { is_only_cut_by(joins, index, surface) }
  claim every index, surface in result {
    every join in joins { join.face != index or is_cut_across(surface, join) }
  }

  var surfaces = List<Surface>()
  for index in 0..faces.size {
    var surface = cut_by(joins, index, faces)
    surface.is_raised = needs_raising(index, surface, surfaces, joins)
    surfaces.push(surface)
  }

  surfaces
}

fn cut_by(joins: [Join], index: Size, faces: [Face]) -> Surface {
  claim result.shape == faces[index].shape and result.height == faces[index].height
  claim is_only_cut_by(joins, index, result)
  claim every join in joins { join.face != index or is_cut_across(result, join) }

  face = faces[index]
  var surface = Surface { shape: face.shape, height: face.height, outline: face.shape }
  if joins.first_where(join => join.wing.faces.has(index)) is some(join) {
    surface.recut(index, faces, join)
  }

  for done, join in joins {
    // Only a wing on this face adds gaps.
    invariant is_only_cut_by(joins, index, surface)

    // And a later one leaves those of the earlier ones.
    invariant every earlier in joins[..done] {
      earlier.face != index or is_cut_across(surface, earlier)
    }

    if join.face == index { surface.gaps.append(gaps_in_host(faces, join)) }
  }

  surface
}

// The strips at the feet of a wing's left and right valleys, on the wing's own eaves.
fn feet_of(faces: [Face], join: Join) -> (Strip, Strip) {
  start = faces[join.left.face].shape.length - join.left.outline.length
  (
    Strip { face: join.left.face, index: start / grid },
    Strip { face: join.right.face, index: join.right.outline.length / grid - 1 },
  )
}

// A face keeps its own water, unless the wing is flush with the end of its eave.
fn gaps_in_host(faces: [Face], join: Join) -> List<Gap> {
  var (left, right) = feet_of(faces, join)
  if join.from > 0 {
    left = Strip { face: join.face, index: join.from / grid - 1 }
  }

  if join.to < faces[join.face].shape.length {
    right = Strip { face: join.face, index: join.to / grid }
  }

  [
    Gap { from: join.from, to: join.ridge, foot: left },
    Gap { from: join.ridge, to: join.to, foot: right },
  ]
}

// Cuts one of a wing's faces to fit. A hip end at the back is left with nothing.
fn Surface.recut(edit self, face: Size, faces: [Face], join: Join) {
  (left, right) = feet_of(faces, join)
  recut = join.recuts().first_where(it => it.face == face) else {
    @is_gone = true
    @gaps.push(Gap { from: 0, to: @shape.length, foot: left })
    return
  }

  @outline = recut.outline
  behind = @shape.length - @outline.length
  if behind == 0 { return }
  @gaps.push(
    if face == left.face {
      Gap { from: 0, to: behind, foot: left }
    } else {
      Gap { from: @outline.length, to: @shape.length, foot: right }
    }
  )
}

// Of two faces at one height the later is on top, but a wing is over its host even if it's earlier.
// Whatever was then drawn over that wing stays over it.
fn needs_raising(face: Size, surface: Surface, earlier: [Surface], joins: [Join]) -> Bool {
  if joins.any(join => join.host.faces.has(face)) { return false }
  joins.any(join => join.wing.faces.has(face) and join.host.faces.any(other => other > face))
    or earlier.any(other => {
      other.is_raised
        and other.height == surface.height
        and other.outline.bounds().meets(surface.outline.bounds())
    })
}

fn pieces_left(face: Size, surface: Surface) -> List<Piece> {
  claim every piece in result {
    piece.face == face and is_clear_of_gaps(piece.from, piece.to(), surface)
  }

  claim make_up_the_rest(result, face, surface)

  var pieces = List<Piece>(), from = 0
  while from < surface.shape.length {
    invariant every piece in pieces {
      piece.face == face
        and piece.to() <= from
        and is_clear_of_gaps(piece.from, piece.to(), surface)
    }

    invariant every at in 0..from { is_accounted_for(at, pieces, face, surface) }

    if surface.gap_at(from) is some(gap) {
      from = gap.to
      continue
    }

    var to: Int = surface.shape.length
    for gap in surface.gaps {
      if from < gap.from < to { to = gap.from }
    }

    pieces.push(Piece { face, from, length: to - from })
    from = to
  }

  pieces
}

// The gap that has the step of eave which begins at this place.
pub fn Surface.gap_at(self, at: Int) -> Gap? { @gaps.first_where(gap => gap.from <= at < gap.to) }

// Whether a surface is over a spot, in the plan's own coordinates and without the code's help.
pub spec fn is_over(surface: Surface, x: Int, y: Int) -> Bool {
  not surface.is_gone and is_under(x, y, surface.outline)
}

pub fn Surface.contains(self, point: Point) -> Bool {
  claim result == is_over(self, point.x, point.y)

  not @is_gone and @outline.contains(point)
}

// Of two surfaces, the one on the higher level is on top, or else the one that was drawn later.
pub fn Surface.level(self) -> Int { 2 * @height + Int(@is_raised) }

// Whether a face is a wing's, or has a wing on its eave.
pub fn House.is_cut(self, face: Size) -> Bool {
  @joins.any(join => join.face == face or join.wing.faces.has(face))
}

// From left to right.
pub fn House.pieces_of(self, face: Size) -> List<Piece> { @pieces.filter(it => it.face == face) }

// The piece where a downspout or a high point could be at this place. A piece's very ends don't
// count.
pub fn House.piece_at(self, face: Size, at: Int) -> Piece? {
  @pieces.first_where(piece => piece.face == face and piece.from < at < piece.to())
}

// The piece that a downspout or a high point is on, and is measured along.
pub fn House.piece_with(self, id: Id) -> Piece? {
  face = try @plan.faces.find_where(face => face.fixtures.any(fixture => fixture.id == id))
  fixture = try @plan.fixture(id)
  if fixture.part is :opening(_) { none } else { @piece_at(face, fixture.at) }
}

// How far a fixture is from the start of its piece, or else from that of its wall.
pub fn House.measured(self, fixture: Fixture) -> Int {
  fixture.at - (@piece_with(fixture.id)?.from else 0)
}

// A face has a gutter at a place that's on a piece of its eave, and not at the piece's very end.
pub spec fn has_gutter_at(house: House, face: Int, at: Int) -> Bool {
  0 <= face < house.plan.faces.size
    and house.plan.faces[face].has_gutter
    and any piece in house.pieces { piece.face == face and piece.from < at < piece.to() }
}

pub fn House.has_gutter(self, face: Size, at: Int) -> Bool {
  claim result == has_gutter_at(self, face, at)

  @plan.faces[face].has_gutter and @piece_at(face, at) is not none
}
