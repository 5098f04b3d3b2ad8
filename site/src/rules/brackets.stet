// Where a gutter's brackets go, and how low each one hangs.
import ./fall { Stretch }
import ./geometry { grid }
import ./gutters { Eave, Gutter }
import ./plan { Spacing }

// `at` is in centimeters from the left end of the eave, and `depth` is in millimeters below the top
// of the gutter.
pub data Bracket { at: Int, depth: Int }

// The depth of a stretch at a place on its gutter, to the nearest millimeter.
pub fn depth_at(stretch: Stretch, place: Int) -> Int {
  require stretch.start.at <= place <= stretch.end.at and stretch.start.at < stretch.end.at

  length = stretch.end.at - stretch.start.at
  weighted =
    stretch.start.depth * (stretch.end.at - place) + stretch.end.depth * (place - stretch.start.at)
  (2 * weighted + length) / (2 * length)
}

// Rounding never makes a hump: of two brackets on a stretch, the one nearer the low end is never
// the higher.
pub proof fn brackets_follow_the_fall(stretch: Stretch, left: Int, right: Int) {
  require stretch.start.at <= left < right <= stretch.end.at
  claim if stretch.start.depth <= stretch.end.depth {
    depth_at(stretch, left) <= depth_at(stretch, right)
  }

  claim if stretch.start.depth >= stretch.end.depth {
    depth_at(stretch, left) >= depth_at(stretch, right)
  }
}

// There's a bracket at each outlet and high point, and one just inside each end of the eave. The
// rest are spread evenly between those. They're listed from left to right.
pub fn brackets_on(gutter: Gutter, eave: Eave, spacing: Spacing) -> List<Bracket> {
  var brackets = Map<Int, Bracket>()
  for stretch in gutter.stretches {
    for piece in gutter.pieces(stretch) {
      if piece.face != eave.face { continue }
      for at in spread(max(piece.from, grid), min(piece.to, eave.length - grid), spacing) {
        brackets[at] = Bracket { at, depth: depth_at(stretch, piece.start + at - piece.from) }
      }
    }
  }

  brackets.values().sorted_by(bracket => bracket.at)
}

fn spread(from: Int, to: Int, spacing: Spacing) -> List<Int> {
  gaps = max(1, (to - from).ceil_div(spacing))
  List.filled_by(gaps + 1, index => from + (to - from) * index / gaps)
}
