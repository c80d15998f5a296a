// The widget that's selected.
import ../rules/project { Widget }
import ./typing
import ./workspace

var chosen_id: Int? = none

// Nothing is selected while the chosen widget isn't on the open screen.
pub live widget: Widget? = workspace.screen.widgets.first_where(it => it.id == @chosen_id)

pub action select(id: Int?) {
  queue if running

  await typing.finish()
  @chosen_id = id
}

// This is for Escape, so it mustn't finish the entry that the same press has just dropped.
pub fn clear() { @chosen_id = none }

pub fn is_selected(id: Int) -> Bool { @widget?.id == id }
