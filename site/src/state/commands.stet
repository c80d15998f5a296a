// What the keys do.
import widgets/shortcuts { Command }
import ./gesture
import ./navigation
import ./preview
import ./selection
import ./widgets
import ./workspace

pub type Action =
  | undo
  | redo
  | duplicate
  | delete
  | deselect
  | cancel_drag
  | move(Int, Int)
  | resize(Int, Int)

const anywhere: List<Command<Action>> = [
  Command { id: :undo, label: "Undo", keys: "mod+z" },
  Command { id: :redo, label: "Redo", keys: "mod+shift+z" },
]

const on_a_widget: List<Command<Action>> = [
  Command { id: :duplicate, label: "Duplicate", keys: "mod+d" },
  Command { id: :delete, label: "Delete", keys: "delete" },
  Command { id: :deselect, label: "Select nothing", keys: "escape" },
  Command { id: :move(-1, 0), label: "Move left", keys: "left" },
  Command { id: :move(1, 0), label: "Move right", keys: "right" },
  Command { id: :move(0, -1), label: "Move up", keys: "up" },
  Command { id: :move(0, 1), label: "Move down", keys: "down" },
  Command { id: :resize(-1, 0), label: "Make narrower", keys: "shift+left" },
  Command { id: :resize(1, 0), label: "Make wider", keys: "shift+right" },
  Command { id: :resize(0, -1), label: "Make shorter", keys: "shift+up" },
  Command { id: :resize(0, 1), label: "Make taller", keys: "shift+down" },
]

// A Mac's key that says "delete" is Backspace.
const delete_on_a_mac: Command<Action> = Command { id: :delete, label: "Delete", keys: "backspace" }

pub const all: List<Command<Action>> = anywhere + on_a_widget

// A key that changed a widget in the middle of a drag would be overwritten by the drop.
pub live available: List<Command<Action>> = if gesture.is_dragging {
  [Command { id: :cancel_drag, label: "Take the drag back", keys: "escape" }]
} else if selection.widget is none or navigation.section != :panel or preview.is_running {
  anywhere
} else {
  all + [delete_on_a_mac]
}

pub fn run(chosen: Action) {
  match chosen {
    :undo => workspace.undo()
    :redo => workspace.redo()
    :duplicate => widgets.duplicate_selected()
    :delete => widgets.delete_selected()
    :deselect => selection.clear()
    :cancel_drag => gesture.cancel()
    :move(right, down) => widgets.move_selected(right, down)
    :resize(right, down) => widgets.resize_selected(right, down)
  }
}
