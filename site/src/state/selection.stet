// The widget that's selected.
import browser
import ../rules/project { Widget }
import ./workspace

var chosen_id: Int? = none

// Nothing is selected while the chosen widget isn't on the open screen.
pub live widget: Widget? = workspace.screen.widgets.first_where(it => it.id == @chosen_id)

// The settings' fields go when the selection changes, and a field that goes while it has the focus
// never reports what was typed in it. So it's left first.
pub fn finish_typing() {
  field = document.active_element?.as<HTMLInputElement>() else return
  field.blur()
  await next_draw()
}

pub action select(id: Int?) {
  queue if running

  await finish_typing()
  @chosen_id = id
}

// For Escape, which also drops an entry that's unfinished.
pub fn cancel() { @chosen_id = none }

pub fn is_selected(id: Int) -> Bool { @widget?.id == id }
