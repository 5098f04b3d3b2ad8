// Whether a downspout, or a pipe on the ground, would pass in front of a door or a window.
//
// This goes by where things are, and not by which face they belong to. So a downspout from an upper
// roof also has to miss the door under the porch roof that's in line with it. A join moves no
// opening.
import ./catchment { strip_below }
import ./geometry { Point }
import ./house { House, is_over }
import ./landing { mouth_of }
import ./plan { Downspout, Face, Fixture, Opening, OpeningKind }
import ./shape { spot }

// The room that a downspout or a pipe leaves on each side of an opening.
const side_margin = 20

// Either is in front of an opening if it's up to this far outside the roof's edge, or under its
// overhang. People walk out of a door, so that needs more room.
table front_reach(kind: OpeningKind) -> Int {
  :door   => 300
  :window => 100
}

const overhang = 60

// A spot is in front of an opening, in the plan's own coordinates and without the code's help.
spec fn is_before(x: Int, y: Int, face: Face, fixture: Fixture, opening: Opening) -> Bool {
  shape = face.shape
  (along, up) = match shape.side {
    :north => (shape.x - x, y - shape.y)
    :south => (x - shape.x, shape.y - y)
    :east => (shape.y - y, shape.x - x)
    :west => (y - shape.y, x - shape.x)
  }

  (sideways, outward) = match fixture.wall {
    :eave => (along - fixture.at, -up)
    :left => (up - fixture.at, -along)
    :right => (up - fixture.at, along - shape.length)
  }

  reach = if opening.kind == :door { 300 } else { 100 }
  sideways.abs() * 2 < opening.width + 40 and -60 <= outward <= reach
}

// What mustn't happen: a downspout that comes down to the ground from a place on its `own` eave
// crosses an opening.
spec fn crosses(own: Face, at: Int, face: Face, fixture: Fixture, opening: Opening) -> Bool {
  (x, y) = spot(own.shape, at, 0)
  own.height > opening.sill and is_before(x, y, face, fixture, opening)
}

// A spot on the ground is in front of a door, or of a window whose sill is at the ground.
pub spec fn is_on_a_doorstep(x: Int, y: Int, faces: [Face]) -> Bool {
  any face in faces {
    any fixture in face.fixtures {
      fixture.part is :opening(opening)
        and (opening.kind == :door or opening.sill == 0)
        and is_before(x, y, face, fixture, opening)
    }
  }
}

// The downspout empties onto a lower face whose eave is at least this high, so it ends there.
spec fn ends_above(top: Int, own: Face, at: Int, downspout: Downspout, house: House) -> Bool {
  (x, y) = spot(own.shape, at + downspout.lead.along + 5, -downspout.lead.out - 5)
  not downspout.is_drained
    and any lower in house.surfaces { top <= lower.height < own.height and is_over(lower, x, y) }
}

pub spec fn misses_every_opening(own: Face, at: Int, downspout: Downspout, house: House) -> Bool {
  every face in house.plan.faces {
    every fixture in face.fixtures {
      if fixture.part is :opening(opening) {
        not crosses(own, at, face, fixture, opening)
          or ends_above(opening.sill + opening.height, own, at, downspout, house)
      }
    }
  }
}

// The first door or window that a downspout would pass on its way down from this place on an eave.
pub fn opening_behind(own: Face, at: Int, downspout: Downspout, house: House) -> Fixture? {
  claim (result is none) == misses_every_opening(own, at, downspout, house)

  (top, roof_height) = (own.shape.point(at), ending_height(own, at, downspout, house))
  for face in house.plan.faces {
    for fixture in face.fixtures {
      :opening(opening) = fixture.part else continue
      is_covered = roof_height is some(eave) and opening.sill + opening.height <= eave
      if own.height > opening.sill and not is_covered and is_in_front(top, face, fixture, opening) {
        return fixture
      }
    }
  }

  none
}

// The height of the eave of the face that a downspout empties onto, or none if it goes all the way
// down.
fn ending_height(own: Face, at: Int, downspout: Downspout, house: House) -> Int? {
  claim every top: Int {
    ends_above(top, own, at, downspout, house) == (result is some(eave) and top <= eave)
  }

  if downspout.is_drained { return none }
  mouth = mouth_of(own.shape, at, downspout.lead)
  house.surfaces[(try strip_below(house.surfaces, mouth, own.height)).face].height
}

// Whether a pipe on the ground would be in the way at this point. It can pass below a window that
// doesn't reach the ground.
pub fn is_doorstep(point: Point, faces: [Face]) -> Bool {
  claim result == is_on_a_doorstep(point.x, point.y, faces)

  faces.any(face => face.fixtures.any(fixture => {
    fixture.part is :opening(opening)
      and (opening.kind == :door or opening.sill == 0)
      and is_in_front(point, face, fixture, opening)
  }))
}

fn is_in_front(point: Point, face: Face, fixture: Fixture, opening: Opening) -> Bool {
  wall = face.shape.frontage(fixture.wall)
  2 * (wall.place_of(point) - fixture.at).abs() < opening.width + 2 * side_margin
    and -overhang <= wall.distance_out(point) <= front_reach(opening.kind)
}
