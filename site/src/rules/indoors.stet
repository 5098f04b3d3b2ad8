// Whether a spot is indoors for a downspout. The plan has no walls, so it goes by the roofs.
import ./catchment { Strip, top_face }
import ./geometry { Box, grid }
import ./house { Surface, is_over }
import ./landing { drip_point, mouth_of }
import ./plan { Downspout, Face, Lead }

// What "indoors" means, in the plan's own coordinates and without the code's help. Water that's let
// go `along` an eave and `out` from it falls in the middle of the next grid square. That's beyond
// the eave, so a face that's over it is always another one. A drained downspout goes to the ground,
// so it's inside a lower face too.
pub spec fn is_indoors(
  own: Face,
  along: Int,
  out: Int,
  surfaces: [Surface],
  is_drained: Bool,
) -> Bool {
  any other in surfaces {
    (is_drained or other.height >= own.height) and is_over_drip(other, own, along, out)
  }
}

spec fn is_over_drip(other: Surface, own: Face, along: Int, out: Int) -> Bool {
  (x, y) = match own.shape.side {
    :north => (own.shape.x - along - 5, own.shape.y - out - 5)
    :south => (own.shape.x + along + 5, own.shape.y + out + 5)
    :east => (own.shape.x + out + 5, own.shape.y - along - 5)
    :west => (own.shape.x - out - 5, own.shape.y + along + 5)
  }

  is_over(other, x, y)
}

// The face at position `roof` is over that spot, and no face there is higher.
pub spec fn is_roof_over(roof: Int, own: Face, along: Int, out: Int, surfaces: [Surface]) -> Bool {
  0 <= roof < surfaces.size
    and is_over_drip(surfaces[roof], own, along, out)
    and every other in surfaces {
      other.height <= surfaces[roof].height or not is_over_drip(other, own, along, out)
    }
}

// A gutter is under a higher roof wherever a downspout would come down inside one.
pub spec fn is_under_higher(own: Face, at: Int, surfaces: [Surface]) -> Bool {
  any other in surfaces {
    other.height > own.height and is_over_drip(other, own, at, 0)
  }
}

// Whether a downspout comes down or empties indoors.
pub spec fn goes_indoors(own: Face, at: Int, downspout: Downspout, surfaces: [Surface]) -> Bool {
  lead = downspout.lead
  is_indoors(own, at, 0, surfaces, downspout.is_drained)
    or not downspout.is_drained and is_indoors(own, at + lead.along, lead.out, surfaces, false)
}

// The position of the face that's on top where a downspout's water falls, or none if that's
// outdoors.
pub fn roof_over(
  own: Face,
  at: Int,
  lead: Lead,
  surfaces: [Surface],
  is_drained: Bool = false,
) -> Size? {
  claim (result is not none) == is_indoors(own, at + lead.along, lead.out, surfaces, is_drained)
  claim if result is some(roof) { is_roof_over(roof, own, at + lead.along, lead.out, surfaces) }

  mouth = mouth_of(own.shape, at, lead)
  top_face(surfaces, mouth, other => is_drained or other.height >= own.height)
}

// The position of the face that's on top over this place on a gutter, if that's a higher one.
pub fn higher_roof(own: Face, at: Int, surfaces: [Surface]) -> Size? {
  claim (result is not none) == is_under_higher(own, at, surfaces)
  claim if result is some(roof) {
    is_roof_over(roof, own, at, 0, surfaces) and surfaces[roof].height > own.height
  }

  top_face(surfaces, drip_point(own.shape, at), other => other.height > own.height)
}

// Whether each strip's gutter is under a higher roof. A search asks this of every stretch for each
// place that it tries, so it only looks at the roofs that are near.
pub fn are_under_higher(strips: [Strip], faces: [Face], surfaces: [Surface]) -> List<Bool> {
  claim result.size == strips.size
  claim every order, strip in strips {
    strip.face < faces.size
      and result[order] == is_under_higher(faces[strip.face], strip.index * 10, surfaces)
  }

  spots = strips.map(strip => drip_point(faces[strip.face].shape, strip.index * grid))
  box = Box.around(spots) else return []
  near = surfaces.filter(surface => surface.outline.bounds().meets(box))
  List.filled_by(strips.size, order => {
    height = faces[strips[order].face].height
    near.any(other => other.height > height and other.contains(spots[order]))
  })
}
