// Whether a downspout would pass in front of a door or a window.
//
// This goes by where things are, and not by which eave they belong to. So a pipe from an upper roof
// also has to miss the door under the porch roof that's in line with it.
import ./geometry { Point }
import ./plan { Face, Fixture, Opening, OpeningKind }

// The room that a pipe leaves on each side of an opening.
const side_margin = 20

// A pipe is in front of an opening if it's up to this far outside the roof's edge, or under its
// overhang. People walk out of a door, so that needs more room.
table front_reach(kind: OpeningKind) -> Int {
  :door   => 300
  :window => 100
}

const overhang = 60

// What mustn't happen, in the plan's own coordinates and without the code's help: a pipe that comes
// down from `height` at `pipe` crosses the opening that's `at` this far along the wall's eave.
spec fn crosses(pipe: Point, height: Int, wall: Face, at: Int, opening: Opening) -> Bool {
  (x, y) = (wall.shape.x, wall.shape.y)
  (sideways, outward) = match wall.shape.side {
    :north => (pipe.x - (x - at), y - pipe.y)
    :south => (pipe.x - (x + at), pipe.y - y)
    :east => (pipe.y - (y - at), pipe.x - x)
    :west => (pipe.y - (y + at), x - pipe.x)
  }

  reach = if opening.kind == :door { 300 } else { 100 }
  height > opening.sill and sideways.abs() * 2 < opening.width + 40 and -60 <= outward <= reach
}

pub spec fn misses_every_opening(pipe: Point, height: Int, faces: [Face]) -> Bool {
  every wall in faces {
    every fixture in wall.fixtures {
      if fixture.part is :opening(opening) { not crosses(pipe, height, wall, fixture.at, opening) }
    }
  }
}

// The first door or window that a pipe would pass on its way down from this height.
pub fn opening_behind(pipe: Point, height: Int, faces: [Face]) -> Fixture? {
  claim (result is none) == misses_every_opening(pipe, height, faces)

  for wall in faces {
    for fixture in wall.fixtures {
      if is_behind(pipe, height, wall, fixture) { return fixture }
    }
  }

  none
}

fn is_behind(pipe: Point, height: Int, wall: Face, fixture: Fixture) -> Bool {
  :opening(opening) = fixture.part else return false
  gap = (wall.shape.along(pipe) - fixture.at).abs()
  height > opening.sill
    and 2 * gap < opening.width + 2 * side_margin
    and -front_reach(opening.kind) <= wall.shape.up(pipe) <= overhang
}
