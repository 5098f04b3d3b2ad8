// The words for problems, and the names of the roofs, eaves and gutters that they and the job sheet
// speak of. An offer's words are in offers/sentences.stet.
import ./rules/fall { drop_needed }
import ./rules/gutters { Eave, Gutter }
import ./rules/house { House, Piece }
import ./rules/joins { Obstacle, Roof, min_free, refusal, roof_with }
import ./rules/plan { Face, Fixture, Plan }
import ./rules/problems { Problem }
import ./rules/wiring { Spout }
import ./words { flow, liters, meters }

// A headline gives no figures, so that it reads the same as a downspout is moved along its eave.
// offers/ranking.stet relies on that.
pub fn headline(plan: Plan, problem: Problem) -> Text {
  eave = plan.faces[problem.face].name
  match problem.trouble {
    :overflows(_) => "{eave} overflows its gutter"
    :no_outlet(_) => "{eave} has a stretch with no downspout"
    :too_flat(_) => "{eave} has a stretch that’s too flat"
    :runs_through(_, roof) => {
      "{eave} has a stretch that runs through {roof_name(plan, roof_with(plan.faces, roof))}"
    }
    :backs_up(spout) => "{spout.spout.downspout.label()} backs up"
    :soaks(spout, paving) => "{spout.downspout.label()} soaks {paving.name}"
    :drips_on(paving) => "{eave} drips on {paving.name}"
    :blocks(spout, opening) => {
      "{spout.downspout.label()} passes in front of a {opening.label().lower_ascii()}"
    }
    :comes_down_inside(spout, roof) => {
      "{spout.downspout.label()} comes down inside {plan.faces[roof].name}"
    }
    :empties_inside(spout, roof) => {
      "{spout.downspout.label()} empties inside {plan.faces[roof].name}"
    }
    :no_gutter(_, downspout) => "{downspout.label()} has no gutter to drain"
    :unjoined(later, earlier) => {
      names = [later, earlier].map(face => roof_name(plan, roof_with(plan.faces, face)))
      "{names[0]} isn't joined to {names[1]}"
    }
  }
}

pub fn explanation(plan: Plan, problem: Problem) -> Text {
  settings = plan.settings
  match problem.trouble {
    :overflows(it) => {
      "It gets {flow(it.load)} and holds {liters(it.capacity)}, so {flow(it.overflow)} goes over the edge."
    }
    :no_outlet(it) => "{meters(it.stretch.length())} of gutter has nowhere to drain."
    :too_flat(it) => {
      needed = drop_needed(it.stretch.length(), settings)
      "Its {meters(it.stretch.length())} need a drop of {needed} mm, and the fascia has room for {settings.max_drop}."
    }
    :runs_through(..) =>
      "The gutter beyond that roof needs a downspout of its own, with a high point under the roof."
    :backs_up(it) => "It gets {flow(it.load)} and takes {liters(it.load - it.overflow)}."
    :soaks(..) => "Move it, pipe its water away, or connect it to a drain."
    :drips_on(_) => "This eave has no gutter."
    :blocks(..) => "A pipe needs 20 cm of wall beside an opening."
    :comes_down_inside(..) =>
      "Anywhere under that roof counts as indoors. Move it out along its gutter."
    :empties_inside(..) =>
      "Anywhere under that roof counts as indoors. Pipe its water somewhere else."
    :no_gutter(..) => "Two roofs join there. Move it onto a gutter, or delete it."
    :unjoined(later, earlier) => {
      why = refusal(plan.faces, later, earlier)
      (wing, host) = (roof_name(plan, why.wing), roof_name(plan, why.host))
      why.obstacles.map(obstacle => reason(obstacle, wing, host)).join(" ")
    }
  }
}

fn reason(obstacle: Obstacle, wing: Str, host: Str) -> Text {
  least = meters(min_free)
  match obstacle {
    :lean_to => "{wing} is a lean-to, and only a gable or hip roof can be a wing."
    :reshaped => "{wing} has been reshaped, and a wing has to be a whole gable or hip roof."
    :no_eave => "A wing has to stand out from an eave of the other roof, and neither does."
    :ridge_along => "The ridge of {wing} runs along the eave, and has to be square to it."
    :too_short(out) =>
      "{wing} stands out only {meters(out)} from the eave, and has to stand out {least}."
    :too_wide(width, most) =>
      "{wing} is too wide: it’s {meters(width)}, and {host} takes a wing of up to {meters(most)}."
    :past_the_end =>
      "{wing} goes past the end of the eave. It has to be flush, or leave {least} free."
    :too_little_free(free) =>
      "{wing} leaves only {meters(free)} of the eave free. It has to be flush, or leave {least}."
    :not_under =>
      "{wing} goes right through {host}. All that’s behind the eave has to lie under it."
    :valley_runs_off => "A valley of {wing} would run off the edge of {host}."
    :another_face => "{wing} runs into another face of {host}, and can only meet one eave."
    :near_a_wing => "{wing} has to leave {least} of the eave free between itself and the next wing."
    :wing_on_a_wing => "That would make a wing on a wing, which can’t be joined."
    :link => "{wing} is already a wing of another roof, and can only join one."
  }
}

// A roof is called after what its faces' names share, or else its first face.
fn roof_name(plan: Plan, roof: Roof) -> Text {
  names = roof.faces.map(face => plan.faces[face].name)
  shared_name(names) else names[0]
}

// Such as "Main roof", for "Main roof, south" and "Main roof, east".
fn shared_name(names: [Text]) -> Text? {
  if names.size == 1 { return names[0] }
  roof = names[0].cut(',').0
  if names.all(name => name.cut(',').0 == roof) { roof } else { none }
}

// The pieces of one eave are numbered from the left, if there's more than one.
pub fn piece_name(house: House, piece: Piece) -> Text {
  (name, pieces) = (house.plan.faces[piece.face].name, house.pieces_of(piece.face))
  if pieces.size == 1 { name } else { "{name}, piece {pieces.count(it => it.from <= piece.from)}" }
}

pub fn destination(plan: Plan, spout: Spout) -> Text {
  match spout.landing {
    :drain => "into a drain"
    :ground => "onto the ground"
    :roof(strip) => "onto {plan.faces[strip.face].name}"
  }
}

// The wall, or the piece of eave, that a fixture of this face is on.
pub fn wall_name(house: House, face: Face, fixture: Fixture) -> Text {
  if house.piece_with(fixture.id) is some(piece) { return piece_name(house, piece) }
  if fixture.wall == :eave { face.name } else { "the {fixture.wall.name} end of {face.name}" }
}

pub fn eave_name(house: House, eave: Eave) -> Text { piece_name(house, house.pieces[eave.piece]) }

// A gutter is called after what its eaves' names share, or else its first eave.
pub fn gutter_name(house: House, gutter: Gutter) -> Text {
  names = gutter.eaves.map(eave => eave_name(house, eave))
  shared_name(names) else "{names[0]} and {(names.size - 1).with_noun("more eave", "more eaves")}"
}

// What the weather would be called. The limits are only a guide.
pub table weather(rainfall: Int) -> Str {
  0         => "Dry"
  1..=9     => "Steady rain"
  10..=39   => "Heavy rain"
  40..=99   => "Downpour"
  100..=199 => "Cloudburst"
  else      => "Tropical storm"
}
