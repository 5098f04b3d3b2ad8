// The keyboard.
import widgets/shortcuts { Command }
import ./document
import ./editor
import ./rules/geometry { Side }
import ./tools { Tool }

pub type Action = undo | redo | remove | escape | fit | choose(Tool)

pub const commands: List<Command<Action>> = [
  Command { id: Action.undo, label: "Undo", keys: "mod+z" },
  Command { id: Action.redo, label: "Redo", keys: "mod+shift+z" },
  Command { id: Action.remove, label: "Delete the selection", keys: "delete" },
  Command { id: Action.escape, label: "Cancel, or select nothing", keys: "escape" },
  Command { id: Action.fit, label: "Show everything", keys: "0" },
] + Tool.all.map(tool => Command { id: Action.choose(tool), label: tool.label, keys: tool.keys })

// Other keys that people try, which the list of shortcuts leaves out.
const synonyms: List<Command<Action>> = [
  Command { id: Action.redo, label: "Redo", keys: "mod+y" },
  Command { id: Action.remove, label: "Delete the selection", keys: "backspace" },
]

var listener = shortcuts.Listener()

// Away from the plan, a key mustn't delete something that can't be seen.
pub fn hear(event: KeyEvent, is_on_plan: Bool = true) {
  active = (commands + synonyms).filter(command => is_on_plan or command.id is :undo | :redo)
  if @listener.press(event, active) is some(action) { run(action) }
}

pub fn run(action: Action) {
  if action != :escape { editor.abandon() }
  match action {
    :undo => document.undo_step()
    :redo => document.redo_step()
    :remove => editor.remove_selected()
    :escape => editor.escape()
    :fit => editor.fit()
    :choose(tool) => editor.choose(tool)
  }
}

// The arrows are only heard on the drawings, since sliders and tabs have their own use for them.
pub fn hear_arrow(event: KeyEvent) {
  side: Side = match event.key {
    "ArrowUp" => :north
    "ArrowRight" => :east
    "ArrowDown" => :south
    "ArrowLeft" => :west
    else => return
  }

  event.prevent_default()
  editor.nudge(side.out, event.shift)
}
