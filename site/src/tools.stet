// The tools that add things to the plan.
import ./rules/drags { Drag }
import ./rules/fixtures { new_downspout, new_opening }
import ./rules/plan { Plan, max_faces }

pub table Tool | label: Str   | keys: Str | hint: Str {
  select       | "Select"     | "v"       | "Drag a downspout or a ▲ high point along the eaves. Click a roof to change it."
  downspout    | "Downspout"  | "d"       | "Click an eave to hang a downspout there."
  high_point   | "High point" | "h"       | "Click a gutter where its water should divide."
  lean_to      | "Lean-to"    | "l"       | "Drag from a top corner down to the far end of the eave."
  gable        | "Gable roof" | "g"       | "Drag from one corner of the roof to the opposite one."
  hip          | "Hip roof"   | "r"       | "Drag from one corner of the roof to the opposite one."
  door         | "Door"       | "o"       | "Click the eave or the gable end that's above the door."
  window       | "Window"     | "w"       | "Click the eave or the gable end that's above the window."
  paving       | "Path"       | "p"       | "Drag across a path, a drive or a patio that should stay dry."
}

// What a press on the plan begins. With Select, that depends on what's pressed.
pub fn Tool.drag(self, plan: Plan) -> Drag? {
  match self {
    :select => none
    :downspout => :new_part(new_downspout(plan))
    :high_point => :new_part(:high_point)
    :lean_to => :new_roof(:lean_to)
    :gable => :new_roof(:gable)
    :hip => :new_roof(:hip)
    :door => :new_part(new_opening(:door))
    :window => :new_part(new_opening(:window))
    :paving => :new_paving
  }
}

// Why a tool might have added nothing.
pub fn Tool.refusal(self, plan: Plan) -> Text {
  match self {
    :lean_to | :gable | :hip if plan.faces.size > max_faces - 4 => {
      "A plan has room for {max_faces} roof faces, each from 0.5 to 40 m across."
    }
    :lean_to | :gable | :hip => "Each face of a roof has to be from 0.5 to 40 m across."
    :paving => "A path has to be at least 0.3 m across."
    _ if plan.faces.is_empty() => "Draw a roof first."
    :door | :window => "Click nearer to an eave or a gable end."
    else => "Click on a gutter, at least 0.3 m from its other downspouts and high points."
  }
}
