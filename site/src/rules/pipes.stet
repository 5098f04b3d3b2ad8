// The straight pipes that can be offered for the foot of a downspout, to keep its water off a path.
import ./clearance { is_doorstep, is_on_a_doorstep }
import ./geometry { Coordinate, grid }
import ./house { House, Surface, is_over }
import ./landing { is_splashed, mouth_of, splashes }
import ./plan { Face, Lead }
import ./shape { is_under_a_middle, spot }

const longest_pipe = 300

// As seen from outside, and in the order that settles a tie.
pub table Way | label: Str     | along: Int | out: Int {
  outward     | "outward"      | 0          | 1
  left        | "to the left"  | -1         | 0
  right       | "to the right" | 1          | 0
}

pub type PipeLength = Int where grid <= it <= longest_pipe and it % grid == 0

// The claims below are about every Pipe, and this says that those go up to 3.0 m by 0.1 m.
claim every steps in 1..=30 { PipeLength.of(steps * 10) is not none }

pub data Pipe { way: Way, length: PipeLength }

fn Way.lead(self, distance: Int) -> Lead { Lead { along: @along * distance, out: @out * distance } }

pub fn Pipe.lead(self) -> Lead { @way.lead(@length) }

// Where water would fall from this far along a pipe, in the plan's own coordinates and without the
// code's help. That's 5 cm to the right and outward, and so never along a roof's very edge.
pub spec fn spot_along(way: Way, distance: Int, own: Face, at: Int) -> (Int, Int) {
  match way {
    :outward => spot(own.shape, at + 5, -distance - 5)
    :left => spot(own.shape, at - distance + 5, -5)
    :right => spot(own.shape, at + distance + 5, -5)
  }
}

// A pipe's water falls under no roof, and splashes no path.
pub spec fn lands_dry(pipe: Pipe, own: Face, at: Int, house: House) -> Bool {
  (x, y) = spot_along(pipe.way, pipe.length, own, at)
  (every surface in house.surfaces { not is_over(surface, x, y) })
    and every paving in house.plan.pavings { not is_splashed(paving, x, y) }
}

// A pipe from a place on an eave is on a doorstep, this far from its start.
spec fn meets_a_doorstep(way: Way, distance: Int, own: Face, at: Int, faces: [Face]) -> Bool {
  (x, y) = match way {
    :outward => spot(own.shape, at, -distance)
    :left => spot(own.shape, at - distance, 0)
    :right => spot(own.shape, at + distance, 0)
  }

  is_on_a_doorstep(x, y, faces)
}

// No centimeter of a pipe is on a doorstep, from its start to its end.
pub spec fn misses_every_doorstep(pipe: Pipe, own: Face, at: Int, house: House) -> Bool {
  every distance in 0..=pipe.length {
    not meets_a_doorstep(pipe.way, distance, own, at, house.plan.faces)
  }
}

spec fn is_over_pipe(surface: Surface, way: Way, distance: Int, own: Face, at: Int) -> Bool {
  (x, y) = spot_along(way, distance, own, at)
  is_over(surface, x, y)
}

// No centimeter of a pipe is under any roof, however high or low, from its start to its end.
pub spec fn misses_every_roof(pipe: Pipe, own: Face, at: Int, house: House) -> Bool {
  every surface in house.surfaces {
    every distance in 0..=pipe.length { not is_over_pipe(surface, pipe.way, distance, own, at) }
  }
}

pub spec fn is_fit(pipe: Pipe, own: Face, at: Int, house: House) -> Bool {
  lands_dry(pipe, own, at, house)
    and misses_every_doorstep(pipe, own, at, house)
    and misses_every_roof(pipe, own, at, house)
}

spec fn is_no_worse(pipe: Pipe, other: Pipe) -> Bool {
  pipe.length < other.length
    or pipe.length == other.length
      and (pipe.way == other.way
        or pipe.way == :outward
        or pipe.way == :left and other.way == :right)
}

// Whether a pipe may be offered from this place on an eave.
pub fn can_lay(pipe: Pipe, own: Face, at: Coordinate, house: House) -> Bool {
  claim result == is_fit(pipe, own, at, house)

  mouth = mouth_of(own.shape, at, pipe.lead())
  not house.plan.pavings.any(paving => splashes(mouth, paving))
    and has_a_clear_way(pipe, own, at, house)
}

// Walks a pipe a step of the grid at a time, and looks at two spots that are 5 cm apart each way.
//
// A doorstep is looked for on the pipe's own line, since "in front" is measured from there, as it
// is for a downspout. But that line starts on the very edge of its own roof, and may run along it,
// so a roof is looked for where water would fall, as it is for a downspout that's indoors.
fn has_a_clear_way(pipe: Pipe, own: Face, at: Coordinate, house: House) -> Bool {
  claim result
    == (misses_every_doorstep(pipe, own, at, house) and misses_every_roof(pipe, own, at, house))

  (way, faces) = (pipe.way, house.plan.faces)
  for step in 0..=pipe.length / grid {
    invariant every done in 0..step { not meets_a_doorstep(way, done * 10, own, at, faces) }
    invariant every surface in house.surfaces {
      every done in 0..step { not is_over_pipe(surface, way, done * 10, own, at) }
    }

    lead = way.lead(step * grid)
    (on_line, drip) =
      (own.shape.point(at + lead.along, up: -lead.out), mouth_of(own.shape, at, lead))
    if house.surfaces.any(surface => surface.contains(drip)) { return false }
    if is_doorstep(on_line, faces) { return false }
  }

  prove every distance in 0..=pipe.length {
    not meets_a_doorstep(way, distance, own, at, faces)
  } by {
    no_doorstep_is_stepped_over(way, distance, own, at, faces)
  }

  prove every surface in house.surfaces {
    every distance in 0..=pipe.length { not is_over_pipe(surface, way, distance, own, at) }
  } by {
    no_roof_is_stepped_over(surface, way, distance, own, at)
  }

  true
}

// A doorstep is wider than a step of the grid.
proof fn no_doorstep_is_stepped_over(way: Way, distance: Size, own: Face, at: Int, faces: [Face]) {
  claim if meets_a_doorstep(way, distance, own, at, faces) {
    meets_a_doorstep(way, distance / 10 * 10, own, at, faces)
      or meets_a_doorstep(way, (distance + 9) / 10 * 10, own, at, faces)
  }
}

proof fn no_roof_is_stepped_over(surface: Surface, way: Way, distance: Size, own: Face, at: Int) {
  require at % grid == 0
  claim if is_over_pipe(surface, way, distance, own, at) {
    is_over_pipe(surface, way, distance / 10 * 10, own, at)
      or is_over_pipe(surface, way, (distance + 9) / 10 * 10, own, at)
  }

  (x, y) = spot_along(way, distance, own, at)
  is_under_a_middle(x, y, surface.outline)
}

pub fn shortest_pipe(own: Face, at: Coordinate, house: House) -> Pipe? {
  claim if result is some(pipe) { is_fit(pipe, own, at, house) and 10 <= pipe.length <= 300 }
  claim every other: Pipe {
    if is_fit(other, own, at, house) { result is some(pipe) and is_no_worse(pipe, other) }
  }

  for length in grid..=longest_pipe by grid {
    for way in Way.all {
      pipe = Pipe { way, length }
      if can_lay(pipe, own, at, house) { return pipe }
    }
  }

  none
}
