// Where a gutter's brackets go, and how low each one hangs.
import ./fall { Stretch }
import ./geometry { grid }
import ./gutters { Eave, Gutter }
import ./plan { Spacing }

// `at` is in centimeters from the left end of the eave, and `depth` is in millimeters below the top
// of the gutter.
pub data Bracket { at: Int, depth: Int }

// The depth of a stretch at a place on its gutter, to the nearest millimeter.
pub fn depth_at(stretch: Stretch, place: Int) -> Int {
  require stretch.start.at <= place <= stretch.end.at and stretch.start.at < stretch.end.at

  length = stretch.end.at - stretch.start.at
  weighted =
    stretch.start.depth * (stretch.end.at - place) + stretch.end.depth * (place - stretch.start.at)
  (2 * weighted + length) / (2 * length)
}

// Rounding never makes a hump: of two brackets on a stretch, the one nearer the low end is never
// the higher.
pub proof fn brackets_follow_the_fall(stretch: Stretch, left: Int, right: Int) {
  require stretch.start.at <= left < right <= stretch.end.at
  claim if stretch.start.depth <= stretch.end.depth {
    depth_at(stretch, left) <= depth_at(stretch, right)
  }

  claim if stretch.start.depth >= stretch.end.depth {
    depth_at(stretch, left) >= depth_at(stretch, right)
  }
}

// There's a bracket at each outlet and high point, and one just inside each end of the eave. The
// rest are spread evenly between those. They're listed from left to right.
pub fn brackets_on(gutter: Gutter, eave: Eave, spacing: Spacing) -> List<Bracket> {
  var places: List<Int> = [grid]
  while places[places.size - 1] < eave.length - grid {
    from = places[places.size - 1]
    places.append(spread(from, next_stop(gutter, eave, from), spacing))
  }

  places.map(at => Bracket { at, depth: hanging_depth(gutter, eave.start + at) })
}

// The next place along an eave that has to have a bracket.
fn next_stop(gutter: Gutter, eave: Eave, from: Int) -> Int {
  var stop = eave.length - grid
  for stretch in gutter.stretches {
    at = stretch.start.at % gutter.length - eave.start
    if from < at < stop { stop = at }
  }

  stop
}

// Evenly spaced places after `from`, up to and including `to`.
fn spread(from: Int, to: Int, spacing: Spacing) -> List<Int> {
  gaps = (to - from).ceil_div(spacing)
  List.filled_by(gaps, index => from + (to - from) * (index + 1) / gaps)
}

// Shortening an eave can push a downspout into the same place as another, or as a high point. The
// stretches on each side then want different depths there, and only the deeper lets both drain.
fn hanging_depth(gutter: Gutter, place: Int) -> Int {
  var deepest: Int? = none
  for stretch in gutter.stretches {
    for lap in [place, place + gutter.length] {
      if has_place(stretch, lap) { deepest = max(deepest else 0, depth_at(stretch, lap)) }
    }
  }

  deepest else panic("the stretches cover the gutter")
}

fn has_place(stretch: Stretch, place: Int) -> Bool {
  stretch.start.at <= place <= stretch.end.at and stretch.start.at < stretch.end.at
}
