// Everything that's wrong with a plan in its storm, and where.
import ./catchment { Strip, strip_below, strip_count }
import ./clearance { opening_behind }
import ./fall { slopes }
import ./geometry { Box, Point, grid }
import ./gutters { Gutter }
import ./house { House, has_gutter_at }
import ./indoors {
  are_under_higher, goes_indoors, higher_roof, is_indoors, is_roof_over, is_under_higher, roof_over,
}
import ./landing { drip_point, is_splashed, splashes }
import ./plan { Downspout, Fixture, Id, Lead, Paving, Plan }
import ./shape { spot }
import ./storm { GutterFlow, SpoutFlow, Storm, StretchFlow, storm_over }
import ./wiring { Spout, is_on_plan, is_spout_of, spouts_of }

// `roof` is the position of the face that's on top there. `later` and `earlier` are those of a face
// of each roof.
pub type Trouble =
  | overflows(StretchFlow)
  | no_outlet(StretchFlow)
  | too_flat(StretchFlow)
  | runs_through(StretchFlow, roof: Size)
  | backs_up(SpoutFlow)
  | soaks(Spout, Paving)
  | drips_on(Paving)
  | blocks(Spout, Fixture)
  | comes_down_inside(Spout, roof: Size)
  | empties_inside(Spout, roof: Size)
  | no_gutter(Id, Downspout)
  | unjoined(later: Size, earlier: Size)

// `face` is the position of the face whose eave it's on, and `at` is how far along that eave.
pub data Problem { trouble: Trouble, face: Size, at: Int, point: Point }

// It's a downspout on a face with a gutter, but a join has left it without any.
spec fn is_stranded(fixture: Fixture, face: Int, house: House) -> Bool {
  0 <= face < house.plan.faces.size
    and house.plan.faces[face].has_gutter
    and house.plan.faces[face].fixtures.has(fixture)
    and fixture.part is :downspout(_)
    and not has_gutter_at(house, face, fixture.at)
}

// Just the stranded downspouts are listed as having no gutter.
spec fn lists_the_stranded(problems: [Problem], house: House) -> Bool {
  (every index, face in house.plan.faces {
    every fixture in face.fixtures {
      if is_stranded(fixture, index, house) {
        any problem in problems { problem.trouble is :no_gutter(id, _) and id == fixture.id }
      }
    }
  })
    and every problem in problems {
      if problem.trouble is :no_gutter(id, _) {
        problem.face < house.plan.faces.size
          and any fixture in house.plan.faces[problem.face].fixtures {
            fixture.id == id and is_stranded(fixture, problem.face, house)
          }
      }
    }
}

// The problem says that this very downspout is indoors, in the right way and under the right roof.
spec fn names_indoors(problem: Problem, spout: Spout, house: House) -> Bool {
  own = house.plan.faces.get(spout.face) else return false
  (surfaces, lead) = (house.surfaces, spout.downspout.lead)
  comes_down = is_indoors(own, spout.at, 0, surfaces, spout.downspout.is_drained)
  problem.face == spout.face and match problem.trouble {
    :comes_down_inside(named, roof) =>
      named == spout and comes_down and is_roof_over(roof, own, spout.at, 0, surfaces)
    :empties_inside(named, roof) => named == spout
      and not comes_down
      and not spout.downspout.is_drained
      and is_indoors(own, spout.at + lead.along, lead.out, surfaces, false)
      and is_roof_over(roof, own, spout.at + lead.along, lead.out, surfaces)
    else => false
  }
}

spec fn lists(problems: [Problem], trouble: Trouble, gutter: Gutter) -> Bool {
  any problem in problems { problem.trouble == trouble and gutter.is_on(problem.face) }
}

// Whatever is wrong with a stretch is listed, on one of its gutter's eaves. Two marks in one place
// have a stretch between them, but there's no gutter in it.
spec fn lists_faults_of(problems: [Problem], flow: StretchFlow, gutter: Gutter) -> Bool {
  if flow.stretch.length() == 0 { return true }
  if flow.stretch.fault is some(:no_outlet) { return lists(problems, :no_outlet(flow), gutter) }
  (flow.stretch.fault is none or lists(problems, :too_flat(flow), gutter))
    and (flow.overflow <= 0 or lists(problems, :overflows(flow), gutter))
}

spec fn is_open_at(order: Int, flow: StretchFlow, house: House) -> Bool {
  strip = flow.strips.get(order) else return false
  own = house.plan.faces.get(strip.face) else return false
  not is_under_higher(own, strip.index * 10, house.surfaces)
}

// A stretch has a downspout, and goes in under a higher roof and comes out again.
spec fn goes_through(flow: StretchFlow, house: House) -> Bool {
  opaque
  flow.stretch.outlet() is not none and any inside in 0..flow.strips.size {
    not is_open_at(inside, flow, house)
      and (any before in 0..inside { is_open_at(before, flow, house) })
      and any after in inside + 1..flow.strips.size { is_open_at(after, flow, house) }
  }
}

// The problem is on the stretch, and its point is under the roof that it names, which is higher.
spec fn is_flagged_under(roof: Int, problem: Problem, flow: StretchFlow, house: House) -> Bool {
  opaque
  own = house.plan.faces.get(problem.face) else return false
  (any strip in flow.strips {
    strip.face == problem.face and strip.index * 10 == problem.at
  })
    and (problem.point.x, problem.point.y) == spot(own.shape, problem.at + 5, -5)
    and is_roof_over(roof, own, problem.at, 0, house.surfaces)
    and house.surfaces[roof].height > own.height
}

spec fn lists_those_through(problems: [Problem], storm: Storm) -> Bool {
  (every shown in storm.gutters {
    every flow in shown.stretches {
      not goes_through(flow, storm.house)
        or any problem in problems { problem.trouble is :runs_through(named, _) and named == flow }
    }
  })
    and every problem in problems {
      if problem.trouble is :runs_through(flow, roof) {
        goes_through(flow, storm.house) and is_flagged_under(roof, problem, flow, storm.house)
      }
    }
}

spec fn is_false_alarm(problem: Problem) -> Bool {
  match problem.trouble {
    :no_outlet(flow) => flow.stretch.fault is not some(:no_outlet)
    :too_flat(flow) => flow.stretch.fault is not some(:too_flat)
    :overflows(flow) => flow.overflow <= 0
    :backs_up(flow) => flow.overflow <= 0
    else => false
  }
}

// The rule from the plan to the list: every piece of an eave with a gutter is on a gutter, and each
// stretch of that slopes to a downspout or is listed as a problem.
pub proof fn every_stretch_slopes_or_is_listed(plan: Plan, index: Size) {
  claim if storm_over(plan) returns storm
      and problems_of(storm) returns problems
      and storm.house.pieces.get(index) is some(piece)
      and plan.faces[piece.face].has_gutter {
    any shown in storm.gutters {
      shown.gutter.eaves.any(eave => eave.piece == index) and every flow in shown.stretches {
        flow.stretch.length() == 0
          or slopes(flow.stretch, plan.settings)
          or lists(problems, :no_outlet(flow), shown.gutter)
          or lists(problems, :too_flat(flow), shown.gutter)
      }
    }
  }
}

pub fn problems_of(storm: Storm) -> List<Problem> {
  claim every shown in storm.gutters {
    every flow in shown.stretches { lists_faults_of(result, flow, shown.gutter) }
  }

  claim every flow in storm.spouts {
    flow.overflow <= 0 or any problem in result { problem.trouble == :backs_up(flow) }
  }

  claim every problem in result { not is_false_alarm(problem) }
  claim lists_the_stranded(result, storm.house)

  // Each stretch that runs through a higher roof is listed, and no other is said to.
  claim lists_those_through(result, storm)

  // A path is only said to be soaked by a downspout of the storm that lets its water go beside it.
  claim every problem in result {
    if problem.trouble is :soaks(spout, paving) {
      (any flow in storm.spouts { flow.spout == spout })
        and storm.house.plan.pavings.has(paving)
        and is_splashed(paving, spout.mouth.x, spout.mouth.y)
    }
  }

  // Each downspout that comes down or empties indoors is listed.
  claim every index, face in storm.house.plan.faces {
    every fixture in face.fixtures {
      if has_gutter_at(storm.house, index, fixture.at)
          and fixture.part is :downspout(downspout)
          and goes_indoors(face, fixture.at, downspout, storm.house.surfaces) {
        any problem in result {
          problem.trouble is :comes_down_inside(spout, _) | :empties_inside(spout, _)
            and is_spout_of(spout, index, fixture)
        }
      }
    }
  }

  // And what's said of it is true.
  claim every problem in result {
    if problem.trouble is :comes_down_inside(spout, _) | :empties_inside(spout, _) {
      is_on_plan(spout, storm.house) and names_indoors(problem, spout, storm.house)
    }
  }

  (house, plan) = (storm.house, storm.house.plan)
  var problems = unjoined_problems(house) + stranded_problems(house)
  problems.append(spouts_of(house).filter_map(spout => indoor_problem(house, spout)))
  for flow in storm.gutters { problems.append(gutter_problems(plan, storm, flow)) }
  for flow in storm.spouts { problems.append(spout_problems(house, flow)) }
  for index, face in plan.faces {
    if not face.has_gutter { problems.append(drip_problems(house, index)) }
  }

  prove every problem in problems { problem.trouble is not :runs_through(..) }
  problems + through_problems(storm)
}

// The downspout that a problem is about, if it's about one.
pub fn Problem.spout(self) -> Id? {
  match @trouble {
    :backs_up(flow) => flow.spout.id
    :soaks(spout, _) | :blocks(spout, _) => spout.id
    :comes_down_inside(spout, _) | :empties_inside(spout, _) => spout.id
    :no_gutter(id, _) => id
    else => none
  }
}

// What tells a problem from the others, and stays the same as its figures, names and places change.
pub fn Problem.identity(self, house: House) -> Text {
  // Two pieces of one eave may each have a stretch with nothing at its ends.
  piece = house.pieces_of(@face).count(it => it.from <= @at)
  what = match @trouble {
    :overflows(flow) => "overflows {flow.stretch.ends()}"
    :no_outlet(flow) => "no outlet {piece} {flow.stretch.ends()}"
    :too_flat(flow) => "too flat {flow.stretch.ends()}"
    :runs_through(flow, _) => "runs through {flow.stretch.ends()}"
    :backs_up(flow) => "backs up {flow.spout.id}"
    :soaks(spout, paving) => "soaks {spout.id} {paving.id}"
    :drips_on(paving) => "drips {paving.id}"
    :blocks(spout, _) => "blocks {spout.id}"
    :comes_down_inside(spout, _) | :empties_inside(spout, _) => "indoors {spout.id}"
    :no_gutter(id, _) => "no gutter {id}"
    :unjoined(later, earlier) =>
      "unjoined {house.plan.faces[later].group} {house.plan.faces[earlier].group}"
  }

  "{house.plan.faces[@face].id} {what}"
}

// Whether water is going over the side of a gutter.
pub fn Problem.spills(self) -> Bool { @trouble is :overflows(_) | :no_outlet(_) | :backs_up(_) }

pub fn Problem.is_indoors(self) -> Bool { @trouble is :comes_down_inside(..) | :empties_inside(..) }

// Whether a downspout is somewhere that it can't stay.
pub fn Problem.is_urgent(self) -> Bool { @is_indoors() or @trouble is :no_gutter(..) }

pub fn Problem.overflow(self) -> Int {
  match @trouble {
    :overflows(flow) | :no_outlet(flow) => flow.overflow
    :backs_up(flow) => flow.overflow
    else => 0
  }
}

// One for each pair of equally high roofs where a gutter of one runs under or along the other.
fn unjoined_problems(house: House) -> List<Problem> {
  claim every problem in result { problem.trouble is :unjoined(..) }

  faces = house.plan.faces
  bounds = house.surfaces.map(surface => surface.outline.bounds())
  var problems = List<Problem>(), pairs = Set<(Id, Id, Int)>()
  for piece in house.pieces {
    own = faces[piece.face]
    if not own.has_gutter { continue }
    start = own.shape.point(piece.from)
    line = Box.between(start, own.shape.point(piece.to()))
    for index, other in faces {
      if other.height != own.height or other.group == own.group or not bounds[index].meets(line) {
        continue
      }

      pair = (min(own.group, other.group), max(own.group, other.group), Int(own.height))
      surface = house.surfaces[index]
      if surface.is_gone or pairs.has(pair) { continue }
      span = surface.outline.crossing(start, own.shape.side.along, piece.length) else continue
      pairs.add(pair)
      at = piece.from + (span.from + span.to) / 2
      trouble: Trouble = :unjoined(max(piece.face, index), min(piece.face, index))
      problems.push(Problem { trouble, face: piece.face, at, point: own.shape.point(at) })
    }
  }

  problems
}

fn stranded_problems(house: House) -> List<Problem> {
  claim lists_the_stranded(result, house)
  claim every problem in result { problem.trouble is :no_gutter(..) }

  var problems = List<Problem>()
  for index, face in house.plan.faces {
    for fixture in face.fixtures {
      :downspout(downspout) = fixture.part else continue
      if not face.has_gutter or house.has_gutter(index, fixture.at) { continue }
      problems.push(Problem {
        trouble: :no_gutter(fixture.id, downspout),
        face: index,
        at: fixture.at,
        point: face.shape.point(fixture.at),
      })
    }
  }

  problems
}

fn at_spout(spout: Spout, point: Point, trouble: Trouble) -> Problem {
  Problem { trouble, face: spout.face, at: spout.at, point }
}

fn indoor_problem(house: House, spout: Spout) -> Problem? {
  claim (result is not none)
    == goes_indoors(house.plan.faces[spout.face], spout.at, spout.downspout, house.surfaces)
  claim if result is some(problem) { names_indoors(problem, spout, house) }

  (face, lead) = (house.plan.faces[spout.face], spout.downspout.lead)
  is_drained = spout.downspout.is_drained
  if roof_over(face, spout.at, Lead {}, house.surfaces, is_drained: is_drained) is some(roof) {
    return at_spout(spout, spout.top, :comes_down_inside(spout, roof))
  }

  if not spout.downspout.has_lead() { return none }
  roof = try roof_over(face, spout.at, lead, house.surfaces)
  at_spout(spout, spout.mouth, :empties_inside(spout, roof))
}

fn gutter_problems(plan: Plan, storm: Storm, gutter: GutterFlow) -> List<Problem> {
  claim every flow in gutter.stretches { lists_faults_of(result, flow, gutter.gutter) }
  claim every problem in result { problem.trouble is not :soaks(..) | :runs_through(..) }
  claim every problem in result { not problem.is_urgent() and not is_false_alarm(problem) }

  var problems = List<Problem>()
  for done, flow in gutter.stretches {
    invariant every earlier in gutter.stretches[..done] {
      lists_faults_of(problems, earlier, gutter.gutter)
    }

    strips = flow.strips
    middle = strips.get(strips.size / 2) else continue
    if flow.stretch.fault is some(fault) {
      trouble: Trouble = if fault == :no_outlet { :no_outlet(flow) } else { :too_flat(flow) }
      problems.push(on_eave(plan, middle, trouble))
    }

    if flow.stretch.fault is some(:no_outlet) or flow.overflow <= 0 { continue }
    spilling = strips.filter(strip => storm.steps[strip.face][strip.index].spilled > 0)
    problems.push(on_eave(plan, spilling[spilling.size / 2], :overflows(flow)))
  }

  problems
}

fn through_problems(storm: Storm) -> List<Problem> {
  claim lists_those_through(result, storm)
  claim every problem in result { problem.trouble is :runs_through(..) }

  storm.gutters.flat_map(
    gutter => gutter.stretches.filter_map(it => through_problem(storm.house, it))
  )
}

// It's flagged in the middle of the first part that goes in and comes out.
fn through_problem(house: House, flow: StretchFlow) -> Problem? {
  claim (result is not none) == goes_through(flow, house)
  claim if result is some(problem) {
    problem.trouble is :runs_through(named, roof)
      and named == flow
      and is_flagged_under(roof, problem, flow, house)
  }

  if flow.stretch.outlet() is none { return none }
  (faces, surfaces) = (house.plan.faces, house.surfaces)
  under = are_under_higher(flow.strips, faces, surfaces)
  open = try under.find(false)
  goes_in = open + try under[open..].find(true)
  length = try under[goes_in..].find(false)
  middle = goes_in + (length - 1) / 2
  (face, at) = (flow.strips[middle].face, flow.strips[middle].index * grid)
  roof = higher_roof(faces[face], at, surfaces) else panic("it's between going in and coming out")
  Problem { trouble: :runs_through(flow, roof), face, at, point: drip_point(faces[face].shape, at) }
}

fn on_eave(plan: Plan, strip: Strip, trouble: Trouble) -> Problem {
  point = plan.faces[strip.face].shape.point(strip.index * grid + grid / 2)
  Problem { trouble, face: strip.face, at: strip.index * grid, point }
}

fn spout_problems(house: House, flow: SpoutFlow) -> List<Problem> {
  claim flow.overflow <= 0 or any problem in result { problem.trouble == :backs_up(flow) }
  claim every problem in result { not problem.is_urgent() and not is_false_alarm(problem) }
  claim every problem in result { problem.trouble is not :runs_through(..) }
  claim every problem in result {
    if problem.trouble is :soaks(spout, paving) {
      spout == flow.spout
        and house.plan.pavings.has(paving)
        and is_splashed(paving, spout.mouth.x, spout.mouth.y)
    }
  }

  (plan, spout) = (house.plan, flow.spout)
  var problems = List<Problem>()
  if flow.overflow > 0 { problems.push(at_spout(spout, spout.top, :backs_up(flow))) }

  if opening_behind(plan.faces[spout.face], spout.at, spout.downspout, house) is some(opening) {
    problems.push(at_spout(spout, spout.top, :blocks(spout, opening)))
  }

  for paving in plan.pavings {
    if spout.landing is :ground and splashes(spout.mouth, paving) {
      problems.push(at_spout(spout, spout.mouth, :soaks(spout, paving)))
    }
  }

  problems
}

fn drip_problems(house: House, face: Size) -> List<Problem> {
  claim every problem in result { problem.trouble is :drips_on(_) }

  (shape, height) = (house.surfaces[face].shape, house.surfaces[face].height)
  drips = List
    .filled_by(strip_count(shape), index => index * grid)
    .filter(at => house.surfaces[face].gap_at(at) is none)
    .filter(at => strip_below(house.surfaces, drip_point(shape, at), height) is none)

  house.plan.pavings.filter_map(paving => {
    wet = drips.filter(at => splashes(drip_point(shape, at), paving))
    at = try wet.get(wet.size / 2)
    Problem { trouble: :drips_on(paving), face, at, point: drip_point(shape, at) }
  })
}
