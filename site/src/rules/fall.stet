// How one gutter is divided into stretches, and how far each has to drop. Here a gutter is just a
// straight line, from 0 to its length.
import ./geometry { grid }
import ./plan { Id, Settings }

// A `midway` is the high point between two downspouts where the owner hasn't placed one.
pub type Role = end | midway | high_point(Id) | outlet(Id)

pub data Mark { at: Size, role: Role }

// A mark with its `depth`, which is how many millimeters it hangs below the top of the gutter.
pub data Station { at: Size, role: Role, depth: Size }

// A stretch is `too_flat` if the fascia has no room for the drop that it needs.
pub type Fault = no_outlet | too_flat

// The gutter between two neighboring stations.
pub data Stretch { start: Station, end: Station, fault: Fault? }

pub fn Role.is_outlet(self) -> Bool { self is :outlet(_) }

pub fn Stretch.length(self) -> Int { @end.at - @start.at }
pub fn Stretch.drop(self) -> Int { (@end.depth - @start.depth).abs() }

// The fixtures that a stretch runs between. No other stretch of its gutter has the same two.
pub fn Stretch.ends(self) -> Text {
  [@start.role, @end.role]
    .map(role => match role {
      :high_point(id) | :outlet(id) => "{id}"
      :end | :midway => "-"
    })
    .join(" ")
}

// The downspout that takes this stretch's water.
pub fn Stretch.outlet(self) -> Id? {
  claim (result is none) == (@start.role is not :outlet(_) and @end.role is not :outlet(_))
  claim if result is some(id) { @start.role == :outlet(id) or @end.role == :outlet(id) }

  match (@start.role, @end.role) {
    (:outlet(id), _) | (_, :outlet(id)) => id
    else => none
  }
}

// The least drop, in whole millimeters, that gives a length of gutter its fall.
pub fn drop_needed(length: Int, settings: Settings) -> Size {
  (max(length, 0) * settings.fall).ceil_div(100)
}

// Water runs from `high` to `low`, at the fall that was asked for or steeper.
spec fn drains(high: Station, low: Station, settings: Settings) -> Bool {
  low.role is :outlet(_)
    and high.role is not :outlet(_)
    and (low.depth - high.depth) * 100 >= (low.at - high.at).abs() * settings.fall
}

pub spec fn slopes(stretch: Stretch, settings: Settings) -> Bool {
  drains(stretch.start, stretch.end, settings) or drains(stretch.end, stretch.start, settings)
}

spec fn slopes_or_is_flagged(stretch: Stretch, settings: Settings) -> Bool {
  stretch.fault is not none or slopes(stretch, settings)
}

// A flag is never a false alarm.
spec fn is_rightly_flagged(stretch: Stretch, settings: Settings) -> Bool {
  match stretch.fault {
    some(:no_outlet) => stretch.start.role is not :outlet(_) and stretch.end.role is not :outlet(_)
    some(:too_flat) => stretch.length() * settings.fall > settings.max_drop * 100
    none => true
  }
}

// Flagged or not, no stretch tips water away from a downspout, or hangs below the fascia.
spec fn is_harmless(stretch: Stretch, settings: Settings) -> Bool {
  (stretch.start.role is not :outlet(_) or stretch.start.depth >= stretch.end.depth)
    and (stretch.end.role is not :outlet(_) or stretch.end.depth >= stretch.start.depth)
    and max(stretch.start.depth, stretch.end.depth) <= settings.max_drop
}

pub spec fn is_well_laid(stretch: Stretch, settings: Settings) -> Bool {
  slopes_or_is_flagged(stretch, settings)
    and is_rightly_flagged(stretch, settings)
    and is_harmless(stretch, settings)
}

spec fn is_at(station: Station, mark: Mark) -> Bool {
  station.at == mark.at and station.role == mark.role
}

spec fn is_given(station: Station, marks: [Mark]) -> Bool {
  station.role is :midway or marks.has(Mark { at: station.at, role: station.role })
}

// The marks are in order, and the first and the last are the ends of the gutter.
pub fn lay_out(marks: [Mark], settings: Settings) -> List<Stretch> {
  require marks.size >= 2
  require every i in 1..marks.size { marks[i - 1].at <= marks[i].at }

  claim every stretch in result { is_well_laid(stretch, settings) }

  // An outlet is always one of the downspouts that were given, and is where that one is.
  claim every stretch in result {
    is_given(stretch.start, marks) and is_given(stretch.end, marks)
  }

  // And no downspout or high point is passed over.
  claim every mark in marks {
    any stretch in result { is_at(stretch.start, mark) or is_at(stretch.end, mark) }
  }

  // The stretches are the whole gutter, with no gap and no step between one and the next.
  claim result.size > 0 and result[0].start.at == marks[0].at
  claim result[result.size - 1].end.at == marks[marks.size - 1].at
  claim every i in 1..result.size { result[i - 1].end == result[i].start }

  claim every stretch in result {
    marks[0].at <= stretch.start.at <= stretch.end.at <= marks[marks.size - 1].at
  }

  claim every later, stretch in result {
    every earlier in 0..later { result[earlier].end.at <= stretch.start.at }
  }

  claim if has_level_ends(marks) { result[0].start.depth == result[result.size - 1].end.depth }
  claim if is_on_grid(marks) {
    every stretch in result { stretch.start.at % grid == 0 and stretch.end.at % grid == 0 }
  }

  divided = with_midways(marks)
  prove every mark in divided { divided[0].at <= mark.at <= divided[divided.size - 1].at }
  stations = List.filled_by(divided.size, index => station(divided, index, settings))
  stretches = List.filled_by(stations.size - 1, index => {
    stretch(stations[index], stations[index + 1], settings)
  })

  // Each mark starts the stretch that has its position, apart from the last, which ends one.
  prove every index, mark in divided {
    is_at(stretches[min(index, stretches.size - 1)].start, mark)
      or is_at(stretches[min(index, stretches.size - 1)].end, mark)
  }

  // So every one of them is in some stretch, and those include the marks that were given.
  prove every mark in divided {
    any stretch in stretches { is_at(stretch.start, mark) or is_at(stretch.end, mark) }
  }

  stretches
}

// Both ends are high points, or there's no downspout for them to fall to.
pub spec fn has_level_ends(marks: [Mark]) -> Bool {
  (every mark in marks { mark.role is not :outlet(_) })
    or marks[0].role is :midway | :high_point(_)
      and marks[marks.size - 1].role is :midway | :high_point(_)
}

pub spec fn is_on_grid(marks: [Mark]) -> Bool {
  every mark in marks { mark.at % grid == 0 }
}

spec fn is_in_order(marks: [Mark]) -> Bool {
  every i in 1..marks.size { marks[i - 1].at <= marks[i].at }
}

spec fn keeps_outlets_apart(marks: [Mark]) -> Bool {
  every i in 1..marks.size {
    marks[i - 1].role is not :outlet(_) or marks[i].role is not :outlet(_)
  }
}

fn with_midways(marks: [Mark]) -> List<Mark> {
  proved require marks.size >= 2 and is_in_order(marks)
  claim result.size >= marks.size and result[0] == marks[0] and result.last() == marks.last()
  claim is_in_order(result) and keeps_outlets_apart(result)
  claim every mark in result { mark.role is :midway or marks.has(mark) }
  claim every mark in marks { result.has(mark) }
  claim if is_on_grid(marks) { is_on_grid(result) }

  var divided = List<Mark>()
  for index, mark in marks {
    invariant divided.size >= index and divided.last() == marks[..index].last()
    invariant index == 0 or divided[0] == marks[0]

    if divided.last() is some(previous) and previous.role.is_outlet() and mark.role.is_outlet() {
      at = previous.at + (mark.at - previous.at) / (2 * grid) * grid
      divided.push(Mark { at, role: :midway })
    }

    divided.push(mark)
  }

  divided
}

// High points are all level with the top. The end of a gutter is only as high as it has to be, so
// that a stub beside a downspout isn't steep.
fn station(marks: [Mark], index: Size, settings: Settings) -> Station {
  mark = marks[index]
  depth = match mark.role {
    :outlet(_) => outlet_depth(marks, index, settings)
    :end if index == 0 => end_depth(marks, index, 1, settings)
    :end if index == marks.size - 1 => end_depth(marks, index, index - 1, settings)
    else => 0
  }

  Station { at: mark.at, role: mark.role, depth }
}

// An outlet is shared by the stretches on both sides, so the longer one sets its depth.
fn outlet_depth(marks: [Mark], index: Size, settings: Settings) -> Size {
  before = if index > 0 { marks[index].at - marks[index - 1].at } else { 0 }
  after = if index + 1 < marks.size { marks[index + 1].at - marks[index].at } else { 0 }
  min(max(drop_needed(before, settings), drop_needed(after, settings)), settings.max_drop)
}

fn end_depth(marks: [Mark], index: Size, neighbor: Size, settings: Settings) -> Size {
  if not marks[neighbor].role.is_outlet() { return 0 }
  length = (marks[neighbor].at - marks[index].at).abs()
  max(0, outlet_depth(marks, neighbor, settings) - drop_needed(length, settings))
}

fn stretch(start: Station, end: Station, settings: Settings) -> Stretch {
  fault: Fault? = if not start.role.is_outlet() and not end.role.is_outlet() {
    :no_outlet
  } else if drop_needed(end.at - start.at, settings) > settings.max_drop {
    :too_flat
  } else {
    none
  }

  Stretch { start, end, fault }
}
