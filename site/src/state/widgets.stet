// Changes to widgets.
import widgets/toasts
import ../rules/frame { Frame }
import ../rules/hiding
import ../rules/placing { blank_widget, free_address, free_frame, widget_for }
import ../rules/project { Content, Tag, Widget }
import ./selection
import ./typing
import ./workspace

pub fn change(id: Int, make_change: fn(edit Widget)) {
  workspace.change(project => {
    for edit screen in project.screens {
      if edit screen.widgets.first_where(it => it.id == id) is some(found) {
        make_change(edit found)
      }
    }
  })
}

pub fn set_hidden(id: Int, is_hidden: Bool) {
  workspace.change(project => project = hiding.set_hidden(project, id, is_hidden))
}

// Without a frame, the widget goes wherever there's room.
pub fn add(content: Content, frame: Frame? = none) {
  place(blank_widget(workspace.project, content), frame)
}

pub fn add_bound(tag: Tag) { put_on_screen(widget_for(workspace.project, tag), none) }

// The copy has the same settings, but words of its own, and so no tag.
pub action duplicate_selected() {
  queue if running

  await typing.finish()
  original = selection.widget else return
  blank = blank_widget(workspace.project, original.content)
  place(Widget { ..original, id: blank.id, name: blank.name, tag_id: none }, none)
}

fn place(new_widget: Widget, chosen_frame: Frame?) {
  address = free_address(workspace.checked, workspace.screen, new_widget)
    else return workspace.refuse("The controller has no free words left for it.")
  put_on_screen(Widget { ..new_widget, address }, chosen_frame)
}

fn put_on_screen(new_widget: Widget, chosen_frame: Frame?) {
  room = chosen_frame else free_frame(workspace.screen, new_widget.frame)
  placed = Widget { ..new_widget, frame: room else new_widget.frame.moved(2, 2) }
  index = workspace.screen_index
  if not workspace.change(project => project.screens[index].widgets.push(placed)) { return }
  selection.select(placed.id)
  if room is none {
    toasts.show("There was no room for “{placed.name}”, so it lies on top.")
  }
}

pub fn delete_selected() {
  id = selection.widget?.id else return
  index = workspace.screen_index
  workspace.change(project => project.screens[index].widgets.retain(it => it.id != id))
}

pub fn move_selected(right: Int, down: Int) {
  change(selection.widget?.id else return, it => it.frame = it.frame.moved(right, down))
}

pub fn resize_selected(right: Int, down: Int) {
  change(selection.widget?.id else return, it => it.frame = it.frame.resized(right, down))
}
