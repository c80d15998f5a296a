// An entry that's been typed in a field, and not yet saved. A field saves its entry on Enter or
// when it's left, and never if it's removed while it has the focus. So `finish` keeps an entry by
// leaving its field, and `drop` loses one by replacing its field.
//
// Escape in a widget's settings always reaches `drop`, on any page and during the preview, and
// that's what drops the entry. In the editor the same press then goes on to the "Select nothing"
// command, unless a tooltip or the list of tags has taken it.
import browser

// The widget's settings have this id, and are drawn afresh whenever `drops` changes.
pub const settings_id = "widget-settings"
pub var drops = 0

// Await this before anything that removes the settings' fields, or that reads what they've set.
pub fn finish() {
  field = document.active_element?.as<HTMLInputElement>() else return
  field.blur()
  await next_draw()
}

// The field that takes the old one's place gets the focus.
pub fn drop() {
  fields = "#{settings_id} input"
  focused = Window.find(fields, "").find_where(((_, has_focus)) => has_focus) else return
  @drops += 1
  Window.focus_match(fields, focused)
}
