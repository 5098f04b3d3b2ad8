// Roofs of one height that overlap, and aren't joined.
import ../geometry { Box }
import ../plan { Id }
import ../problems { Problem, Trouble, is_real }
import ../storm { Storm }

// One for each pair of equally high roofs where a gutter of one runs under or along the other.
pub fn unjoined_problems(storm: Storm) -> List<Problem> {
  claim every problem in result { is_real(problem, storm) }

  (house, faces) = (storm.house, storm.house.plan.faces)
  bounds = house.surfaces.map(surface => surface.outline.bounds())
  var problems = List<Problem>(), pairs = Set<(Id, Id, Int)>()
  for piece in house.pieces {
    own = faces[piece.face]
    if not own.has_gutter { continue }
    start = own.shape.point(piece.from)
    line = Box.between(start, own.shape.point(piece.to()))
    for index, other in faces {
      if other.height != own.height or other.group == own.group or not bounds[index].meets(line) {
        continue
      }

      pair = (min(own.group, other.group), max(own.group, other.group), Int(own.height))
      surface = house.surfaces[index]
      if surface.is_gone or pairs.has(pair) { continue }
      span = surface.outline.crossing(start, own.shape.side.along, piece.length) else continue
      pairs.add(pair)
      at = piece.from + (span.from + span.to) / 2
      trouble: Trouble = :unjoined(max(piece.face, index), min(piece.face, index))
      problems.push(Problem { trouble, face: piece.face, at, point: own.shape.point(at) })
    }
  }

  problems
}
