// All that an offer says: its proposal, and then its outlook.
import ../rules/placement { Placement }
import ../rules/plan { Downspout, Plan }
import ../rules/problems { Problem }
import ../rules/storm { Storm }
import ../wording { piece_name }
import ../words { flow, meters }
import ./ranking { Offer }

// What taking the offer does to the plan as it was `before`.
pub fn proposal(before: Plan, offer: Offer) -> Text {
  if offered_pipe(offer.placement) is some(sentence) { return sentence }
  place = offered_place(offer.placement)
  some(:downspout(moved)) =
    before.fixture(offer.placement.id)?.part else return "Add one on {place}"
  loss = if moved.is_drained {
    ", off its drain"
  } else if moved.has_lead() {
    ", without its pipe"
  } else {
    ""
  }

  "Move {moved.label()} to {place}{loss}"
}

fn offered_place(placement: Placement) -> Text {
  // These words give the place where taking the offer puts a downspout.
  claim any piece in placement.house.pieces {
    any fixture in placement.house.plan.faces[piece.face].fixtures {
      fixture.id == placement.id
        and fixture.part is :downspout(_)
        and piece.from < fixture.at < piece.to()
        and result
          == "{piece_name(placement.house, piece)}, {meters(fixture.at - piece.from)} from the left"
    }
  }

  piece = placement.piece()
  "{piece_name(placement.house, piece)}, {meters(placement.seat.at - piece.from)} from the left"
}

spec fn tells_of(said: Str, downspout: Downspout) -> Bool {
  (along, out) = (downspout.lead.along, downspout.lead.out)
  way = if along == 0 { "outward" } else if along < 0 { "to the left" } else { "to the right" }
  length = if along == 0 { out } else if along < 0 { -along } else { along }
  (along == 0 or out == 0) and said == "Pipe {downspout.label()}'s water {meters(length)} {way}"
}

// The offer's words, if it's of a pipe.
fn offered_pipe(placement: Placement) -> Text? {
  claim (result is none) == (placement.pipe is none)

  // These words give the very pipe that taking the offer leaves on the plan.
  claim every face in placement.house.plan.faces {
    every fixture in face.fixtures {
      if fixture.id == placement.id and result is some(said) {
        fixture.part is :downspout(downspout) and tells_of(said, downspout)
      }
    }
  }

  pipe = try placement.pipe
  label = Downspout { number: placement.number }.label()
  "Pipe {label}'s water {meters(pipe.length)} {pipe.way.label}"
}

// What taking the offer gains and leaves, in a storm that has these problems.
pub fn outlook(storm: Storm, problems: [Problem], offer: Offer) -> Text {
  gain = relief(storm, problems, offer).map(sentence => "{sentence} ") else ""
  left = offer.headlines_left()
  match left.size {
    0 => "{gain}Leaves no problems."
    1 | 2 => "{gain}Left to mend: {left.join("; ")}."
    else => "{gain}Leaves {left.size} problems."
  }
}

// What an offer does for the overflow, if it helps with that.
fn relief(storm: Storm, problems: [Problem], offer: Offer) -> Text? {
  if problems.any(it => it.overflow() > 0) and offer.left.all(it => it.overflow() == 0) {
    return "Stops the overflow."
  }

  if offer.ground_overflow >= storm.ground_overflow() { return none }
  "Cuts the overflow at the ground to {flow(offer.ground_overflow)}."
}
