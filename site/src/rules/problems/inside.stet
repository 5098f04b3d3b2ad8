// Downspouts that come down or empty indoors.
import ../house { House, has_gutter_at }
import ../indoors { goes_indoors, is_indoors, is_roof_over, roof_over }
import ../plan { Lead }
import ../problems { Problem, at_spout, is_real }
import ../storm { Storm }
import ../wiring { Spout, is_spout_of, spouts_of }

pub spec fn lists_those_indoors(problems: [Problem], house: House) -> Bool {
  every index, face in house.plan.faces {
    every fixture in face.fixtures {
      if has_gutter_at(house, index, fixture.at)
          and fixture.part is :downspout(downspout)
          and goes_indoors(face, fixture.at, downspout, house.surfaces) {
        any problem in problems {
          problem.trouble is :comes_down_inside(spout, _) | :empties_inside(spout, _)
            and is_spout_of(spout, index, fixture)
        }
      }
    }
  }
}

// The problem says that this very downspout is indoors, in the right way and under the right roof.
pub spec fn names_indoors(problem: Problem, spout: Spout, house: House) -> Bool {
  own = house.plan.faces.get(spout.face) else return false
  (surfaces, lead) = (house.surfaces, spout.downspout.lead)
  comes_down = is_indoors(own, spout.at, 0, surfaces, spout.downspout.is_drained)
  problem.face == spout.face and match problem.trouble {
    :comes_down_inside(named, roof) =>
      named == spout and comes_down and is_roof_over(roof, own, spout.at, 0, surfaces)
    :empties_inside(named, roof) => named == spout
      and not comes_down
      and not spout.downspout.is_drained
      and is_indoors(own, spout.at + lead.along, lead.out, surfaces, false)
      and is_roof_over(roof, own, spout.at + lead.along, lead.out, surfaces)
    else => false
  }
}

pub fn indoor_problems(storm: Storm) -> List<Problem> {
  claim lists_those_indoors(result, storm.house)
  claim every problem in result { is_real(problem, storm) }

  spouts_of(storm.house).filter_map(spout => indoor_problem(storm.house, spout))
}

fn indoor_problem(house: House, spout: Spout) -> Problem? {
  claim (result is not none)
    == goes_indoors(house.plan.faces[spout.face], spout.at, spout.downspout, house.surfaces)
  claim if result is some(problem) { names_indoors(problem, spout, house) }

  (face, lead) = (house.plan.faces[spout.face], spout.downspout.lead)
  is_drained = spout.downspout.is_drained
  if roof_over(face, spout.at, Lead {}, house.surfaces, is_drained: is_drained) is some(roof) {
    return at_spout(spout, spout.top, :comes_down_inside(spout, roof))
  }

  if not spout.downspout.has_lead() { return none }
  roof = try roof_over(face, spout.at, lead, house.surfaces)
  at_spout(spout, spout.mouth, :empties_inside(spout, roof))
}
