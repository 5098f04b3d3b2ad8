// Everything that's wrong with a plan in its storm, and where.
//
// Each file in problems/ has a finder, and the spec functions for the kinds that it finds. For a
// new kind, add a case of Trouble and a finder, and check then asks for each `match` that needs an
// arm.
import ./geometry { Point }
import ./house { House }
import ./plan { Downspout, Fixture, Id, Paving }
import ./problems/drips { drip_problems }
import ./problems/inside { indoor_problems, lists_those_indoors, names_indoors }
import ./problems/outlets { lists_those_backed_up, outlet_problems, soaks }
import ./problems/stranded { lists_the_stranded, names_stranded, stranded_problems }
import ./problems/stretches { lists_every_fault, stretch_problems }
import ./problems/through { goes_through, is_flagged_under, lists_those_through, through_problems }
import ./problems/unjoined { unjoined_problems }
import ./storm { SpoutFlow, Storm, StretchFlow }
import ./wiring { Spout, is_on_plan }

// `roof` is the position of the face that's on top there. `later` and `earlier` are those of a face
// of each roof.
pub type Trouble =
  | overflows(StretchFlow)
  | no_outlet(StretchFlow)
  | too_flat(StretchFlow)
  | runs_through(StretchFlow, roof: Size)
  | backs_up(SpoutFlow)
  | soaks(Spout, Paving)
  | drips_on(Paving)
  | blocks(Spout, Fixture)
  | comes_down_inside(Spout, roof: Size)
  | empties_inside(Spout, roof: Size)
  | no_gutter(Id, Downspout)
  | unjoined(later: Size, earlier: Size)

// `face` is the position of the face whose eave it's on, and `at` is how far along that eave.
pub data Problem { trouble: Trouble, face: Size, at: Int, point: Point }

// What a problem says is so. Each finder claims this of all that it makes.
pub spec fn is_real(problem: Problem, storm: Storm) -> Bool {
  opaque
  house = storm.house
  match problem.trouble {
    :overflows(flow) => flow.overflow > 0
    :no_outlet(flow) => flow.stretch.fault is some(:no_outlet)
    :too_flat(flow) => flow.stretch.fault is some(:too_flat)
    :runs_through(flow, roof) =>
      goes_through(flow, house) and is_flagged_under(roof, problem, flow, house)
    :backs_up(flow) => flow.overflow > 0
    :soaks(spout, paving) => soaks(spout, paving, storm)
    :comes_down_inside(spout, _) | :empties_inside(spout, _) =>
      is_on_plan(spout, house) and names_indoors(problem, spout, house)
    :no_gutter(id, _) => names_stranded(problem, id, house)

    // These are only tested.
    :drips_on(_) | :blocks(..) | :unjoined(..) => true
  }
}

// They're in the order that the page lists them.
pub fn problems_of(storm: Storm) -> List<Problem> {
  claim every problem in result { is_real(problem, storm) }

  // None of these kinds is missed.
  claim lists_the_stranded(result, storm.house)
  claim lists_those_indoors(result, storm.house)
  claim lists_every_fault(result, storm)
  claim lists_those_backed_up(result, storm)
  claim lists_those_through(result, storm)

  var problems = unjoined_problems(storm)
  problems.append(stranded_problems(storm))
  problems.append(indoor_problems(storm))
  problems.append(stretch_problems(storm))
  problems.append(outlet_problems(storm))
  problems.append(drip_problems(storm))
  problems.append(through_problems(storm))
  problems
}

pub fn at_spout(spout: Spout, point: Point, trouble: Trouble) -> Problem {
  Problem { trouble, face: spout.face, at: spout.at, point }
}

// The downspout that a problem is about, if it's about one.
pub fn Problem.spout(self) -> Id? {
  match @trouble {
    :backs_up(flow) => flow.spout.id
    :soaks(spout, _) | :blocks(spout, _) => spout.id
    :comes_down_inside(spout, _) | :empties_inside(spout, _) => spout.id
    :no_gutter(id, _) => id
    else => none
  }
}

// What tells a problem from the others, and stays the same as its figures, names and places change.
pub fn Problem.identity(self, house: House) -> Text {
  // Two pieces of one eave may each have a stretch with nothing at its ends.
  piece = house.pieces_of(@face).count(it => it.from <= @at)
  what = match @trouble {
    :overflows(flow) => "overflows {flow.stretch.ends()}"
    :no_outlet(flow) => "no outlet {piece} {flow.stretch.ends()}"
    :too_flat(flow) => "too flat {flow.stretch.ends()}"
    :runs_through(flow, _) => "runs through {flow.stretch.ends()}"
    :backs_up(flow) => "backs up {flow.spout.id}"
    :soaks(spout, paving) => "soaks {spout.id} {paving.id}"
    :drips_on(paving) => "drips {paving.id}"
    :blocks(spout, _) => "blocks {spout.id}"
    :comes_down_inside(spout, _) | :empties_inside(spout, _) => "indoors {spout.id}"
    :no_gutter(id, _) => "no gutter {id}"
    :unjoined(later, earlier) =>
      "unjoined {house.plan.faces[later].group} {house.plan.faces[earlier].group}"
  }

  "{house.plan.faces[@face].id} {what}"
}

// Whether water is going over the side of a gutter.
pub fn Problem.spills(self) -> Bool { @trouble is :overflows(_) | :no_outlet(_) | :backs_up(_) }

pub fn Problem.is_indoors(self) -> Bool { @trouble is :comes_down_inside(..) | :empties_inside(..) }

// Whether a downspout is somewhere that it can't stay.
pub fn Problem.is_urgent(self) -> Bool { @is_indoors() or @trouble is :no_gutter(..) }

pub fn Problem.overflow(self) -> Int {
  match @trouble {
    :overflows(flow) | :no_outlet(flow) => flow.overflow
    :backs_up(flow) => flow.overflow
    else => 0
  }
}
