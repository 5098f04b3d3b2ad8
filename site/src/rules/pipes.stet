// The straight pipes that can be offered for the foot of a downspout, to keep its water off a path.
import ./catchment { drip_point }
import ./geometry { grid }
import ./house { House }
import ./plan { Face, Lead }
import ./problems { splash_radius }

const longest_pipe = 300

// As seen from outside, and in the order that settles a tie.
pub table Way | label: Str     | along: Int | out: Int {
  outward     | "outward"      | 0          | 1
  left        | "to the left"  | -1         | 0
  right       | "to the right" | 1          | 0
}

pub type PipeLength = Int where grid <= it <= longest_pipe and it % grid == 0

pub data Pipe { way: Way, length: PipeLength }

pub fn Pipe.lead(self) -> Lead {
  Lead { along: @way.along * @length, out: @way.out * @length }
}

// Whether a pipe from this place on an eave lets its water go on open ground, and soaks no path. A
// lower roof would catch the water, and under any other it would be indoors.
pub fn keeps_dry(pipe: Pipe, own: Face, at: Int, house: House) -> Bool {
  lead = pipe.lead()
  mouth = drip_point(own.shape, at + lead.along, out: lead.out)
  not house.surfaces.any(surface => surface.contains(mouth))
    and not house.plan.pavings.any(paving => paving.box().is_within(splash_radius, mouth))
}

pub fn shortest_pipe(own: Face, at: Int, house: House) -> Pipe? {
  for length in grid..=longest_pipe by grid {
    for way in Way.all {
      pipe = Pipe { way, length }
      if keeps_dry(pipe, own, at, house) { return pipe }
    }
  }

  none
}
