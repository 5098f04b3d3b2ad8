// Which roofs are wings of which, and what keeps the others from joining.
//
// A wing is measured from the eave that it meets, which is its host's: `along` that eave and `up`
// that face's slope. Its left and right are as they're seen from outside that eave.
import ./geometry { Box, Point, Side, grid, snap }
import ./plan { Face }
import ./shape { Shape, min_extent }

// A wing stands at least this far out, and leaves this much eave beside it unless it's flush.
pub const min_free = 50

// The positions of faces that were drawn as one roof. A whole one has no gap in its `bounds`.
pub data Roof { faces: List<Size>, height: Int, bounds: Box, is_whole: Bool }

// A face of a wing, by its position, and the outline that the join gives it.
pub data Recut { face: Size, outline: Shape }

// The wing takes the eave of `face`, which is one of the host's, between `from` and `to`. Its ridge
// is in line with the place `ridge`. Only a hip roof has a `front`.
pub data Join {
  wing: Roof,
  host: Roof,
  face: Size,
  from: Int,
  ridge: Int,
  to: Int,
  left: Recut,
  right: Recut,
  front: Recut?,
}

// What keeps a roof from being another's wing.
pub type Obstacle =
  | lean_to
  | reshaped
  | no_eave
  | ridge_along
  | too_short(out: Int)
  | too_wide(width: Int, most: Int)
  | past_the_end
  | too_little_free(Int)
  | not_under
  | valley_runs_off
  | another_face
  | near_a_wing
  | wing_on_a_wing
  | link

// There's a join just if there are no obstacles.
data Attempt { obstacles: List<Obstacle>, join: Join? = none }

// In the order that they were drawn.
fn roofs_of(faces: [Face]) -> List<Roof> {
  var groups = Map<(Int, Int), List<Size>>()
  for index, face in faces {
    groups.get_or_insert((face.group, face.height), []).push(index)
  }

  groups.values().map(members => roof_of(faces, members))
}

pub fn roof_with(faces: [Face], face: Size) -> Roof {
  (group, height) = (faces[face].group, faces[face].height)
  indexes = List.filled_by(faces.size, index => Size(index))
  roof_of(faces, indexes.filter(it => faces[it].group == group and faces[it].height == height))
}

fn roof_of(faces: [Face], members: List<Size>) -> Roof {
  shapes = members.map(index => faces[index].shape)
  bounds = Box.around(shapes.flat_map(it => it.corners())) else panic("a roof has a face")
  Roof { faces: members, height: faces[members[0]].height, bounds, is_whole: fill(shapes, bounds) }
}

// Whether these are a lean-to, a gable roof or a hip roof that covers just this box.
fn fill(shapes: [Shape], box: Box) -> Bool {
  corners = box.corners()
  are_its_sides = shapes.all(shape => {
    corners.has(shape.point(0))
      and corners.has(shape.point(shape.length))
      and shapes.count(other => other.side == shape.side) == 1
  })

  are_straight = shapes.all(it => it.left == :gable and it.right == :gable)
  are_its_sides and match shapes {
    [_] => are_straight
    [one, other] => are_straight and share_a_ridge(one, other)
    [_, _, _, _] => shapes.all(it => {
      it.left == :hip and it.right == :hip and 2 * it.depth >= min(box.width(), box.height())
    })
    else => false
  }
}

fn share_a_ridge(one: Shape, other: Shape) -> Bool {
  span = one.up(other.point(0))
  one.side.out == other.side.out.reversed()
    and max(one.depth, other.depth) < span <= one.depth + other.depth
}

pub fn joins_of(faces: [Face]) -> List<Join> {
  roofs = roofs_of(faces)
  possible = roofs.flat_map(wing => {
    if wing.faces.size == 1 { return List<Join>() }
    roofs.flat_map(host => attempts(faces, wing, host).filter_map(it => it.join))
  })

  // If either of two could be the wing, the later one is.
  wanted = possible.filter(join => {
    join.wing.faces[0] > join.host.faces[0]
      or not possible.any(other => other.wing == join.host and other.host == join.wing)
  })

  // A wing on a wing waits until last, so that it never keeps that wing from its own roof.
  var joins = List<Join>()
  for join in wanted.sorted_by(join => wanted.any(other => other.wing == join.host)) {
    if rival(join, joins) is none { joins.push(join) }
  }

  joins
}

// What keeps a join from being made beside these.
fn rival(join: Join, made: [Join]) -> Obstacle? {
  if made.any(it => it.wing == join.wing) { return :link }
  if made.any(it => it.wing == join.host or it.host == join.wing) { return :wing_on_a_wing }
  is_crowded = made.any(it => {
    it.face == join.face and max(it.from - join.to, join.from - it.to) < min_free
  })

  if is_crowded { :near_a_wing } else { none }
}

// One for each of the host's eaves that the wing touches or crosses.
fn attempts(faces: [Face], wing: Roof, host: Roof) -> List<Attempt> {
  if wing.height != host.height or not wing.bounds.meets(host.bounds) or wing == host { return [] }
  host.faces.filter_map(face => attempt(faces, wing, host, face))
}

fn attempt(faces: [Face], wing: Roof, host: Roof, face: Size) -> Attempt? {
  eave = faces[face].shape
  box = seen_from(eave, wing.bounds)
  if box.top >= 0 or box.bottom < 0 or box.right <= 0 or box.left >= eave.length { return none }

  var obstacles = misfits(faces, host, eave, box)
  if misshapen(faces, wing, eave) is some(obstacle) { obstacles.insert(0, obstacle) }
  if not obstacles.is_empty() { return Attempt { obstacles } }

  // Each side of a gable has a length of its own, so one may stand out less than the whole does.
  (left, right) = sides(faces, wing, eave) else panic("a wing has two sides")
  out = min(
    -eave.up(faces[left].shape.point(faces[left].shape.length)),
    -eave.up(faces[right].shape.point(0)),
  )
  if out < min_free { return Attempt { obstacles: [:too_short(max(out, 0))] } }

  join = cut_to_fit(faces, wing, host, face, box)
  if uncovered(faces, join, box.bottom) is some(obstacle) {
    return Attempt { obstacles: [obstacle] }
  }

  Attempt { obstacles, join }
}

// A box in an eave's measurements. Its `top` is how far up the slope it starts.
fn seen_from(eave: Shape, box: Box) -> Box {
  ends = [Point { x: box.left, y: box.top }, Point { x: box.right, y: box.bottom }].map(point => {
    Point { x: eave.along(point), y: eave.up(point) }
  })

  Box.between(ends[0], ends[1])
}

fn sloping(faces: [Face], roof: Roof, way: Point) -> Size? {
  roof.faces.first_where(index => faces[index].shape.side.out == way)
}

fn sides(faces: [Face], wing: Roof, eave: Shape) -> (Size, Size)? {
  (try sloping(faces, wing, eave.side.along.reversed()), try sloping(faces, wing, eave.side.along))
}

// What's wrong with a roof's own faces, for a wing on this eave.
fn misshapen(faces: [Face], wing: Roof, eave: Shape) -> Obstacle? {
  if wing.faces.size == 1 { return :lean_to }
  if wing.faces.size == 4 and wing.is_whole {
    // Its sides are cut to half its width, and no face can be shallower than this.
    return if snap(seen_from(eave, wing.bounds).width() / 2) < min_extent {
      :reshaped
    } else {
      none
    }
  }

  [one, other] = wing.faces.map(index => faces[index].shape) else return :reshaped
  if not share_a_ridge(one, other) { return :reshaped }
  (left, right) = sides(faces, wing, eave).map(it => (faces[it.0].shape, faces[it.1].shape))
    else return :ridge_along

  // A side that stopped short of the eave would leave a gap, and the join would roof that over.
  are_at_the_eave = min(eave.up(left.point(0)), eave.up(right.point(right.length))) >= 0
  if are_at_the_eave and left.left != :hip and right.right != :hip { none } else { :reshaped }
}

// What's wrong with the size and the place of a wing that has this box.
fn misfits(faces: [Face], host: Roof, eave: Shape, box: Box) -> List<Obstacle> {
  var obstacles = List<Obstacle>()
  if -box.top < min_free { obstacles.push(:too_short(-box.top)) }
  if box.bottom > seen_from(eave, host.bounds).bottom { obstacles.push(:not_under) }

  // With no eave at its back, a face is taken as a lean-to.
  spans = host.faces
    .map(index => faces[index].shape)
    .filter(other => other.side.out == eave.side.out.reversed())
    .map(other => eave.up(other.point(0)))
  span = spans.filter(it => it > 0).min() else (2 * eave.depth)
  if box.width() > span { obstacles.push(:too_wide(box.width(), span)) }

  free = [box.left, eave.length - box.right].filter(it => it != 0).min() else min_free
  if free < 0 {
    obstacles.push(:past_the_end)
  } else if free < min_free {
    obstacles.push(:too_little_free(free))
  }

  obstacles
}

fn cut_to_fit(faces: [Face], wing: Roof, host: Roof, face: Size, box: Box) -> Join {
  eave = faces[face].shape
  (left, right) = sides(faces, wing, eave) else panic("a wing has two sides")
  var on_left = faces[left].shape, on_right = faces[right].shape

  // A short hip roof was drawn with its ridge the other way, so its faces have to reach further.
  half = snap(box.width() / 2)
  front = sloping(faces, wing, eave.side.out).map(index => {
    Recut { face: index, outline: Shape { ..faces[index].shape, depth: half } }
  })

  if front is not none { (on_left.depth, on_right.depth) = (half, half) }

  foot = eave.point(box.left)
  length = on_left.length - on_left.along(foot)
  on_left = Shape { ..on_left, x: foot.x, y: foot.y, length, left: :valley }
  on_right = Shape { ..on_right, length: on_right.along(foot), right: :valley }
  Join {
    wing,
    host,
    face,
    from: box.left,
    // Where the sides overlap, the later one is on top.
    ridge: if left > right { box.left + on_left.depth } else { box.right - on_right.depth },
    to: box.right,
    left: Recut { face: left, outline: on_left },
    right: Recut { face: right, outline: on_right },
    front,
  }
}

pub fn Join.recuts(self) -> List<Recut> {
  if @front is some(front) { [@left, @right, front] } else { [@left, @right] }
}

// A join mustn't change what's under a roof. So the host has to be over the wing as it was drawn,
// which goes `behind` the eave by this much, and over its sides as they run on.
fn uncovered(faces: [Face], join: Join, behind: Int) -> Obstacle? {
  eave = faces[join.face].shape
  (left, right) = (join.left.outline.depth, join.right.outline.depth)
  if max(left, right) > seen_from(eave, join.host.bounds).bottom { return :valley_runs_off }
  if join.host.is_whole { return none }

  shapes = join.host.faces.map(index => faces[index].shape)
  for recut in join.recuts() {
    wing = recut.outline
    if shapes.any(it => it != eave and (has_eave_on(wing, it) or has_eave_on(it, wing))) {
      return :another_face
    }
  }

  // Between them, these two lines go through all four patches of each grid square.
  for column in join.from..join.to by grid {
    for along in [column + 2, column + 8] {
      covered = covered_up_to(shapes, eave.point(along), eave.side, max(behind, max(left, right)))
      (in_left, in_right) = (along - join.from, join.to - along)
      if covered < behind { return :not_under }
      if covered < in_left <= left or covered < in_right <= right { return :valley_runs_off }
    }
  }

  none
}

fn has_eave_on(shape: Shape, other: Shape) -> Bool {
  other.crossing(shape.point(0), shape.side.along, shape.length) is not none
}

// How far a line up a slope stays under these faces, as far as a limit.
fn covered_up_to(shapes: [Shape], start: Point, side: Side, limit: Int) -> Int {
  spans = shapes.filter_map(shape => shape.crossing(start, side.out.reversed(), limit))
  var covered = 0
  for span in spans.sorted_by(it => it.from) {
    if span.from <= covered { covered = max(covered, span.to) }
  }

  covered
}

// Why two roofs aren't joined, told of the one that comes nearer to being the other's wing.
pub data Refusal { wing: Roof, host: Roof, obstacles: List<Obstacle> }

// The roofs are given by the position of a face of each.
pub fn refusal(faces: [Face], later_face: Size, earlier_face: Size) -> Refusal {
  (later, earlier) = (roof_with(faces, later_face), roof_with(faces, earlier_face))
  refusals = [(later, earlier), (earlier, later)].flat_map(((wing, host)) => {
    attempts(faces, wing, host).filter_map(attempt => {
      join = attempt.join else return some(Refusal { wing, host, obstacles: attempt.obstacles })
      some(Refusal { wing, host, obstacles: [try rival(join, joins_of(faces))] })
    })
  })

  refusals.min_by(it => it.obstacles.size)
    else Refusal { wing: later, host: earlier, obstacles: [:no_eave] }
}
