// The widget that's selected, and the changes that can be made to widgets.
import browser
import widgets/toasts
import ../rules/frame { Frame }
import ../rules/hiding
import ../rules/placing { blank_widget, free_address, free_frame, widget_for }
import ../rules/project { Content, Tag, Widget }
import ./workspace

var chosen_id: Int? = none

// Nothing is selected while the chosen widget isn't on the open screen.
pub live widget: Widget? = workspace.screen.widgets.first_where(it => it.id == @chosen_id)

// The settings' fields go when the selection changes, and a field that goes while it has the focus
// never reports what was typed in it. So it's left first.
fn finish_typing() {
  field = document.active_element?.as<HTMLInputElement>() else return
  field.blur()
  await next_draw()
}

pub action select(id: Int?) {
  queue if running

  await finish_typing()
  @chosen_id = id
}

// For Escape, which also drops an entry that's unfinished.
pub fn cancel() { @chosen_id = none }

pub fn is_selected(id: Int) -> Bool { @widget?.id == id }

pub fn change_widget(id: Int, make_change: fn(edit Widget)) {
  workspace.change(project => {
    for edit screen in project.screens {
      if edit screen.widgets.first_where(it => it.id == id) is some(found) {
        make_change(edit found)
      }
    }
  })
}

pub fn set_hidden(id: Int, is_hidden: Bool) {
  workspace.change(project => project = hiding.set_hidden(project, id, is_hidden))
}

// Without a frame, the widget goes wherever there's room.
pub fn add(content: Content, frame: Frame? = none) {
  place(blank_widget(workspace.project, content), frame)
}

pub fn add_bound(tag: Tag) { put_on_screen(widget_for(workspace.project, tag), none) }

// The copy has the same settings, but words of its own, and so no tag.
pub action duplicate() {
  queue if running

  await finish_typing()
  original = @widget else return
  blank = blank_widget(workspace.project, original.content)
  place(Widget { ..original, id: blank.id, name: blank.name, tag_id: none }, none)
}

fn place(new_widget: Widget, chosen_frame: Frame?) {
  address = free_address(workspace.checked, workspace.screen, new_widget)
    else return workspace.refuse("The controller has no free words left for it.")
  put_on_screen(Widget { ..new_widget, address }, chosen_frame)
}

fn put_on_screen(new_widget: Widget, chosen_frame: Frame?) {
  room = chosen_frame else free_frame(workspace.screen, new_widget.frame)
  placed = Widget { ..new_widget, frame: room else new_widget.frame.moved(2, 2) }
  index = workspace.screen_index
  if not workspace.change(project => project.screens[index].widgets.push(placed)) { return }
  select(placed.id)
  if room is none {
    toasts.show("There was no room for “{placed.name}”, so it lies on top.")
  }
}

pub fn delete() {
  id = @widget?.id else return
  index = workspace.screen_index
  workspace.change(project => project.screens[index].widgets.retain(it => it.id != id))
}

pub fn move(right: Int, down: Int) {
  change_widget(@widget?.id else return, it => it.frame = it.frame.moved(right, down))
}

pub fn resize(right: Int, down: Int) {
  change_widget(@widget?.id else return, it => it.frame = it.frame.resized(right, down))
}
