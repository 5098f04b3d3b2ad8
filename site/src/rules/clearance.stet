// Whether a downspout would pass in front of a door or a window.
//
// This goes by where things are, and not by which eave they belong to. So a pipe from an upper roof
// also has to miss the door under the porch roof that's in line with it.
import ./catchment { drip_point, strip_below }
import ./geometry { Point }
import ./plan { Downspout, Face, Fixture, Opening, OpeningKind }
import ./shape { is_under, spot }

// The room that a pipe leaves on each side of an opening.
const side_margin = 20

// A pipe is in front of an opening if it's up to this far outside the roof's edge, or under its
// overhang. People walk out of a door, so that needs more room.
table front_reach(kind: OpeningKind) -> Int {
  :door   => 300
  :window => 100
}

const overhang = 60

// What mustn't happen, in the plan's own coordinates and without the code's help: a pipe that comes
// down to the ground from a place on its `own` eave crosses an opening.
spec fn crosses(own: Face, at: Int, wall: Face, fixture: Fixture, opening: Opening) -> Bool {
  (x, y) = spot(own.shape, at, 0)
  (middle_x, middle_y) = spot(wall.shape, fixture.at, 0)
  (sideways, outward) = match wall.shape.side {
    :north => (x - middle_x, middle_y - y)
    :south => (x - middle_x, y - middle_y)
    :east => (y - middle_y, x - middle_x)
    :west => (y - middle_y, middle_x - x)
  }

  reach = if opening.kind == :door { 300 } else { 100 }
  own.height > opening.sill and sideways.abs() * 2 < opening.width + 40 and -60 <= outward <= reach
}

// The downspout empties onto a lower face whose eave is at least this high, so it ends there.
spec fn ends_above(top: Int, own: Face, at: Int, downspout: Downspout, faces: [Face]) -> Bool {
  (x, y) = spot(own.shape, at + downspout.lead.along + 5, -downspout.lead.out - 5)
  not downspout.is_drained and any lower in faces {
    top <= lower.height < own.height and is_under(x, y, lower.shape)
  }
}

pub spec fn misses_every_opening(own: Face, at: Int, downspout: Downspout, faces: [Face]) -> Bool {
  every wall in faces {
    every fixture in wall.fixtures {
      if fixture.part is :opening(opening) {
        not crosses(own, at, wall, fixture, opening)
          or ends_above(opening.sill + opening.height, own, at, downspout, faces)
      }
    }
  }
}

// The first door or window that a downspout would pass on its way down from this place on an eave.
pub fn opening_behind(own: Face, at: Int, downspout: Downspout, faces: [Face]) -> Fixture? {
  claim (result is none) == misses_every_opening(own, at, downspout, faces)

  (pipe, roof_height) = (own.shape.point(at), ending_height(own, at, downspout, faces))
  for wall in faces {
    for fixture in wall.fixtures {
      :opening(opening) = fixture.part else continue
      is_covered = roof_height is some(eave) and opening.sill + opening.height <= eave
      if own.height > opening.sill
          and not is_covered
          and is_in_front(pipe, wall, fixture, opening) {
        return fixture
      }
    }
  }

  none
}

// The height of the eave of the face that a downspout empties onto, or none if it goes all the way
// down.
fn ending_height(own: Face, at: Int, downspout: Downspout, faces: [Face]) -> Int? {
  claim every top: Int {
    ends_above(top, own, at, downspout, faces) == (result is some(eave) and top <= eave)
  }

  if downspout.is_drained { return none }
  mouth = drip_point(own.shape, at + downspout.lead.along, out: downspout.lead.out)
  faces[(try strip_below(faces, mouth, own.height)).face].height
}

fn is_in_front(pipe: Point, wall: Face, fixture: Fixture, opening: Opening) -> Bool {
  gap = (wall.shape.along(pipe) - fixture.at).abs()
  2 * gap < opening.width + 2 * side_margin
    and -front_reach(opening.kind) <= wall.shape.up(pipe) <= overhang
}
