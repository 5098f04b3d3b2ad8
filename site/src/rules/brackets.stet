// Where a gutter's brackets go, and how low each one hangs.
import ./fall { Stretch }
import ./geometry { grid }
import ./gutters { Eave, Gutter, follows_its_eaves }
import ./house { House }
import ./plan { Face, Spacing }

part proofs/brackets

// `at` is in centimeters from the left end of the eave, and `depth` is in millimeters below the top
// of the gutter.
pub data Bracket { at: Int, depth: Int }

// The depth of the straight line from one end of a stretch to the other, to the nearest millimeter.
spec fn on_the_line(stretch: Stretch, place: Int) -> Int {
  claim if has_place(stretch, place) {
    run = stretch.end.at - stretch.start.at
    exact = (stretch.end.depth - stretch.start.depth) * (place - stretch.start.at)
    2 * ((result - stretch.start.depth) * run - exact).abs() <= run
  }

  claim if has_place(stretch, place) and place == stretch.start.at { result == stretch.start.depth }
  claim if has_place(stretch, place) and place == stretch.end.at { result == stretch.end.depth }

  run = max(1, stretch.end.at - stretch.start.at)
  fall = stretch.end.depth - stretch.start.depth
  stretch.start.depth + (2 * fall * (place - stretch.start.at) + run).floor_div(2 * run)
}

// The depth of a stretch at a place on its gutter, to the nearest millimeter.
pub fn depth_at(stretch: Stretch, place: Int) -> Int {
  require stretch.start.at <= place <= stretch.end.at and stretch.start.at < stretch.end.at
  claim result == on_the_line(stretch, place)

  length = stretch.end.at - stretch.start.at
  weighted =
    stretch.start.depth * (stretch.end.at - place) + stretch.end.depth * (place - stretch.start.at)
  (2 * weighted + length) / (2 * length)
}

// The depth is that of the deepest stretch at a place. On a loop, that may be on the second lap.
spec fn is_depth_of(stretches: [Stretch], place: Int, lap: Int, depth: Int) -> Bool {
  (any stretch in stretches {
    is_on_slope(stretch, place, depth) or is_on_slope(stretch, place + lap, depth)
  })
    and every stretch in stretches {
      is_not_above(stretch, place, depth) and is_not_above(stretch, place + lap, depth)
    }
}

spec fn is_on_slope(stretch: Stretch, place: Int, depth: Int) -> Bool {
  has_place(stretch, place) and depth == on_the_line(stretch, place)
}

spec fn is_not_above(stretch: Stretch, place: Int, depth: Int) -> Bool {
  not has_place(stretch, place) or depth >= on_the_line(stretch, place)
}

// There's a bracket at each outlet and high point, and one just inside each end of the eave. The
// rest are spread evenly between those. They're listed from left to right.
pub fn brackets_on(gutter: Gutter, eave: Eave, spacing: Spacing) -> List<Bracket> {
  require gutter.eaves.has(eave)

  // They start and end 10 cm inside the eave, and no gap is wider than the spacing.
  claim result.size > 0 and result[0].at == 10 and result[result.size - 1].at == eave.length - 10
  claim every i in 1..result.size { 0 < result[i].at - result[i - 1].at <= spacing }

  // There's one wherever two stretches meet, unless that's at the eave's very end.
  claim every stretch in gutter.stretches {
    at = stretch.start.at % gutter.length - eave.start
    if 10 <= at <= eave.length - 10 {
      any bracket in result { bracket.at == at }
    }
  }

  // Each hangs on the slope of the stretch that it holds up.
  claim every bracket in result {
    0 < bracket.at < eave.length
      and is_depth_of(gutter.stretches, eave.start + bracket.at, gutter.length, bracket.depth)
  }

  var places: List<Int> = [grid]
  while places[places.size - 1] < eave.length - grid {
    invariant places.size > 0
      and places[0] == grid
      and every at in places { grid <= at <= eave.length - grid }
    invariant every i in 1..places.size { 0 < places[i] - places[i - 1] <= spacing }
    invariant every stretch in gutter.stretches {
      at = stretch.start.at % gutter.length - eave.start
      if grid <= at <= places[places.size - 1] { places.has(at) }
    }

    from = places[places.size - 1]
    places.append(spread(from, next_stop(gutter, eave, from), spacing))
  }

  var brackets = List<Bracket>()
  for done, at in places {
    invariant brackets.size == done and every i, bracket in brackets { bracket.at == places[i] }

    brackets.push(Bracket { at, depth: hanging_depth(gutter, eave.start + at) })
  }

  brackets
}

// In millimeters above the ground. The top of the gutter is at the eave's height.
pub fn Bracket.height(self, face: Face) -> Int { face.height * 10 - @depth }

// The next place along an eave that has to have a bracket.
fn next_stop(gutter: Gutter, eave: Eave, from: Int) -> Int {
  proved require from < eave.length - grid
  claim from < result <= eave.length - grid
  claim every stretch in gutter.stretches {
    not (from < stretch.start.at % gutter.length - eave.start < result)
  }

  var stop = eave.length - grid
  for stretch in gutter.stretches {
    at = stretch.start.at % gutter.length - eave.start
    if from < at < stop { stop = at }
  }

  stop
}

// Evenly spaced places after `from`, up to and including `to`.
fn spread(from: Int, to: Int, spacing: Spacing) -> List<Int> {
  proved require from < to
  claim result.size > 0 and 0 < result[0] - from <= spacing and result[result.size - 1] == to
  claim every at in result { from < at <= to }
  claim every i in 1..result.size { 0 < result[i] - result[i - 1] <= spacing }

  gaps = (to - from).ceil_div(spacing)
  List.filled_by(gaps, index => from + (to - from) * (index + 1) / gaps)
}

// A saved plan may have a downspout in the same place as another, or as a high point. The
// stretches on each side then want different depths there, and only the deeper lets both drain.
fn hanging_depth(gutter: Gutter, place: Int) -> Int {
  claim is_depth_of(gutter.stretches, place, gutter.length, result)

  second_lap = place + gutter.length
  var deepest: Int? = none
  for done, stretch in gutter.stretches {
    invariant if deepest is some(depth) {
      is_depth_of(gutter.stretches[..done], place, gutter.length, depth)
    } else {
      every earlier in gutter.stretches[..done] {
        not has_place(earlier, place) and not has_place(earlier, second_lap)
      }
    }

    deepest = deeper(deeper(deepest, stretch, place), stretch, second_lap)
  }

  deepest else panic("the stretches cover the gutter")
}

fn deeper(deepest: Int?, stretch: Stretch, place: Int) -> Int? {
  if not has_place(stretch, place) { return deepest }
  depth = depth_at(stretch, place)
  max(depth, deepest else depth)
}

fn has_place(stretch: Stretch, place: Int) -> Bool {
  stretch.start.at <= place <= stretch.end.at and stretch.start.at < stretch.end.at
}
