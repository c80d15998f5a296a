// The widget that's selected, and the changes that can be made to widgets.
import ../rules/project { Widget }
import ./workspace

var chosen_id: Int? = none

// Nothing is selected while the chosen widget isn't on the open screen.
pub live widget: Widget? = workspace.screen.widgets.first_where(it => it.id == @chosen_id)

pub fn select(id: Int?) { @chosen_id = id }

pub fn is_selected(id: Int) -> Bool { @widget?.id == id }

pub fn change_widget(id: Int, make_change: fn(edit Widget)) {
  workspace.change(project => {
    for edit screen in project.screens {
      if edit screen.widgets.first_where(it => it.id == id) is some(found) {
        make_change(edit found)
      }
    }
  })
}
