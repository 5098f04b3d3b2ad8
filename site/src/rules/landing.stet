// Where water lands as it leaves an eave, a pipe or a valley, and which paths it splashes there.
import ./catchment { Strip }
import ./geometry { Point, grid }
import ./house { Surface }
import ./plan { Lead, Paving }
import ./shape { Shape }

// How far water splashes from where it hits the ground.
pub const splash_radius = 50

// Water that leaves an eave falls in the middle of a grid square, and so never on a roof's very
// edge. This is the square that's to the right of `along`, and beyond `out`.
pub fn drip_point(shape: Shape, along: Int, out: Int = 0) -> Point {
  shape.point(along + grid / 2, up: -out - grid / 2)
}

// Where a downspout that hangs at this place lets its water go, which is the end of any pipe.
pub fn mouth_of(shape: Shape, at: Int, lead: Lead) -> Point {
  drip_point(shape, at + lead.along, out: lead.out)
}

// The strip whose eave gets a strip's water. That's the foot of a valley if a join took its own.
pub fn foot_of(surfaces: [Surface], strip: Strip) -> Strip {
  surfaces[strip.face].gap_at(strip.index * grid)?.foot else strip
}

// Some of the paving is less than 50 cm from a spot.
pub spec fn is_splashed(paving: Paving, x: Int, y: Int) -> Bool {
  opaque
  (east, south) =
    (x - max(paving.left, min(x, paving.right)), y - max(paving.top, min(y, paving.bottom)))
  east * east + south * south < 50 * 50
}

// Whether water that hits the ground at a point splashes a path.
pub fn splashes(point: Point, paving: Paving) -> Bool {
  claim result == is_splashed(paving, point.x, point.y)

  paving.box().is_within(splash_radius, point)
}
