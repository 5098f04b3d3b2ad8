// One downspout in the place that an offer gives it, and the plan that this makes.
//
// The searches in offers/ are only heuristics. Whatever they come up with has to become a
// Placement, and that type is what keeps it outdoors, and away from the doors and windows.
import ./clearance { misses_every_opening, opening_behind }
import ./fixtures {
  Seat, change_part, differ_only_in, differ_only_in_pipe, is_at, is_placed, place,
}
import ./geometry { Point }
import ./house { House, Piece, has_gutter_at }
import ./indoors { is_indoors, roof_over }
import ./landing { is_splashed, mouth_of }
import ./pipes {
  Pipe, can_lay, is_fit, lands_dry, misses_every_doorstep, misses_every_roof, spot_along,
}
import ./plan { Downspout, Face, Id, Lead, Plan }
import ./problems { problems_of }
import ./problems/outlets { soaks }
import ./storm { storm_over }
import ./wiring { Spout }

// `house` has the whole plan with the offer taken, and `id` is the downspout that it places.
// If it has a `pipe`, that's all that it changes, and the downspout was at its seat already.
pub type Placement {
  pub readonly house: House,
  pub readonly id: Id,
  pub readonly number: Id,
  pub readonly seat: Seat,
  pub readonly pipe: Pipe?,
}
  // It really is a downspout, with no drain and no other pipe, and it's on a gutter at its seat.
  claim is_placed(@house.plan, @id, :downspout(piped(@number, @pipe)), @seat)
  claim any face in @house.plan.faces { face.id == @seat.face }
  claim every index, face in @house.plan.faces {
    face.id != @seat.face or has_gutter_at(@house, index, @seat.at)
  }
  claim every face in @house.plan.faces {
    every fixture in face.fixtures {
      fixture.id != @id or misses_every_opening(face, fixture.at, piped(@number, @pipe), @house)
    }
  }
  claim every face in @house.plan.faces {
    every fixture in face.fixtures {
      fixture.id != @id or not is_indoors(face, fixture.at, 0, @house.surfaces, false)
    }
  }
  claim every face in @house.plan.faces {
    if face.id == @seat.face and @pipe is some(pipe) { lands_dry(pipe, face, @seat.at, @house) }
  }
  claim every face in @house.plan.faces {
    if face.id == @seat.face and @pipe is some(pipe) {
      misses_every_doorstep(pipe, face, @seat.at, @house)
        and misses_every_roof(pipe, face, @seat.at, @house)
    }
  }

// Once a pipe is taken, no problem says that its downspout soaks a path.
pub proof fn a_pipe_soaks_no_path(made: Placement) {
  claim if made.pipe is not none
      and storm_over(made.house.plan) returns storm
      and problems_of(storm) returns problems {
    every problem in problems {
      not (problem.trouble is :soaks(spout, _) and spout.id == made.id)
    }
  }

  // In the storm, the downspout lets its water go at the end of that pipe.
  prove if made.pipe is some(pipe) and storm_over(made.house.plan) returns storm {
    every flow in storm.spouts {
      (spout, face) = (flow.spout, made.house.plan.faces[flow.spout.face])
      spout.id != made.id
        or face.id == made.seat.face
          and (spout.mouth.x, spout.mouth.y)
            == spot_along(pipe.way, pipe.length, face, made.seat.at)
    }
  }

  // That splashes no path, and a problem only says that a path is soaked if it's splashed.
  prove if made.pipe is not none and storm_over(made.house.plan) returns storm {
    every flow in storm.spouts {
      every paving in storm.house.plan.pavings {
        flow.spout.id != made.id or not is_splashed(paving, flow.spout.mouth.x, flow.spout.mouth.y)
      }
    }
  }

  prove if storm_over(made.house.plan) returns storm and problems_of(storm) returns problems {
    every problem in problems {
      if problem.trouble is :soaks(spout, paving) { soaks(spout, paving, storm) }
    }
  }
}

fn piped(number: Id, pipe: Pipe?) -> Downspout {
  Downspout { number, lead: pipe?.lead() else Lead {} }
}

// Adds a downspout at a seat, or moves it there and leaves its drain and its pipe behind.
pub fn hang_at(before: Plan, id: Id, number: Id, seat: Seat) -> Placement? {
  claim if result is some(made) {
    (made.id, made.number, made.seat) == (id, number, seat)
      and made.pipe is none
      and differ_only_in(before, made.house.plan, id)
  }

  var plan = before
  if not place(edit plan, id, :downspout(Downspout { number }), seat) { return none }
  checked(plan, id, number, seat, none)
}

// The pipe is laid as the inspector lays one. Placing the downspout again could be refused, or put
// it in another order, where an old plan has two in one place.
pub fn lay_pipe(before: Plan, spout: Spout, pipe: Pipe) -> Placement? {
  require not spout.downspout.is_drained
  claim if result is some(made) {
    made.id == spout.id
      and made.pipe == pipe
      and differ_only_in_pipe(before, made.house.plan, spout.id)
  }

  (number, seat) =
    (spout.downspout.number, Seat { face: before.faces[spout.face].id, at: spout.at })
  if not is_at(before, spout.id, :downspout(spout.downspout), seat) {
    panic("a downspout has an id of its own")
  }

  var plan = before
  change_part(edit plan, spout.id, :downspout(piped(number, pipe)))
  checked(plan, spout.id, number, seat, pipe)
}

// This is the only way to make a Placement.
fn checked(take plan: Plan, id: Id, number: Id, seat: Seat, pipe: Pipe?) -> Placement? {
  proved require is_placed(plan, id, :downspout(piped(number, pipe)), seat)
  proved require any face in plan.faces { face.id == seat.face }
  claim if result is some(made) {
    (made.id, made.number, made.seat, made.pipe) == (id, number, seat, pipe)
      and made.house.plan == plan
  }

  house = House(plan)
  for index, face in house.plan.faces {
    invariant every done, other in house.plan.faces[..index] {
      other.id != seat.face
        or has_gutter_at(house, done, seat.at)
          and misses_every_opening(other, seat.at, piped(number, pipe), house)
          and not is_indoors(other, seat.at, 0, house.surfaces, false)
          and if pipe is some(laid) { is_fit(laid, other, seat.at, house) }
    }

    if face.id != seat.face { continue }
    if not house.has_gutter(index, seat.at) or not is_clear(face, seat.at, house, pipe: pipe) {
      return none
    }
  }

  Placement { house, id, number, seat, pipe }
}

// Whether a downspout with no drain can go here, with this pipe or none.
pub fn is_clear(face: Face, at: Int, house: House, pipe: Pipe? = none) -> Bool {
  opening_behind(face, at, piped(0, pipe), house) is none
    and roof_over(face, at, Lead {}, house.surfaces) is none
    and if pipe is some(laid) { can_lay(laid, face, at, house) } else { true }
}

// How far a seat is from the nearer end of its piece of eave.
pub fn corner_distance(house: House, seat: Seat) -> Int {
  piece = piece_under(house, seat)
  min(seat.at - piece.from, piece.to() - seat.at)
}

fn piece_under(house: House, seat: Seat) -> Piece {
  face = house.plan.faces.find_where(it => it.id == seat.face) else panic("a seat is on a face")
  house.piece_at(face, seat.at) else panic("a seat is on a gutter")
}

pub fn Placement.piece(self) -> Piece {
  claim @house.pieces.has(result) and result.from < @seat.at < result.to()
  claim any fixture in @house.plan.faces[result.face].fixtures {
    fixture.id == @id and fixture.at == @seat.at
  }

  piece_under(@house, @seat)
}

pub fn Placement.face(self) -> Face {
  claim @house.plan.faces.has(result)
  claim any fixture in result.fixtures { fixture.id == @id and fixture.at == @seat.at }

  @house.plan.faces[@piece().face]
}

// Where the downspout would hang, or for a pipe, where its water would land.
pub fn Placement.point(self) -> Point {
  shape = @face().shape
  lead = @pipe?.lead() else return shape.point(@seat.at)
  mouth_of(shape, @seat.at, lead)
}
