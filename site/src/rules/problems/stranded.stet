// Downspouts that a join has left with no gutter.
import ../house { House, has_gutter_at }
import ../plan { Fixture, Id }
import ../problems { Problem, is_real }
import ../storm { Storm }

// It's a downspout on a face with a gutter, but a join has left it without any.
spec fn is_stranded(fixture: Fixture, face: Int, house: House) -> Bool {
  0 <= face < house.plan.faces.size
    and house.plan.faces[face].has_gutter
    and house.plan.faces[face].fixtures.has(fixture)
    and fixture.part is :downspout(_)
    and not has_gutter_at(house, face, fixture.at)
}

pub spec fn lists_the_stranded(problems: [Problem], house: House) -> Bool {
  every index, face in house.plan.faces {
    every fixture in face.fixtures {
      if is_stranded(fixture, index, house) {
        any problem in problems { problem.trouble is :no_gutter(id, _) and id == fixture.id }
      }
    }
  }
}

// The problem's face has a stranded downspout with this id.
pub spec fn names_stranded(problem: Problem, id: Id, house: House) -> Bool {
  problem.face < house.plan.faces.size and any fixture in house.plan.faces[problem.face].fixtures {
    fixture.id == id and is_stranded(fixture, problem.face, house)
  }
}

pub fn stranded_problems(storm: Storm) -> List<Problem> {
  claim lists_the_stranded(result, storm.house)
  claim every problem in result { is_real(problem, storm) }

  house = storm.house
  var problems = List<Problem>()
  for index, face in house.plan.faces {
    for fixture in face.fixtures {
      :downspout(downspout) = fixture.part else continue
      if not face.has_gutter or house.has_gutter(index, fixture.at) { continue }
      problems.push(Problem {
        trouble: :no_gutter(fixture.id, downspout),
        face: index,
        at: fixture.at,
        point: face.shape.point(fixture.at),
      })
    }
  }

  problems
}
