// Changes to the list of screens.
import extra/sortable { Move }
import ../rules/naming { unused_name }
import ../rules/project { Screen }
import ./workspace

pub fn add() {
  name = unused_name("Screen", workspace.project.screens.map(it => it.name))
  screen = Screen { id: workspace.project.unused_id(), name }
  workspace.change(project => project.screens.push(screen))
  workspace.open_screen(screen.id)
}

pub fn rename_open(name: Str) {
  index = workspace.screen_index
  workspace.change(project => project.screens[index].name = name)
}

pub fn delete_open() {
  id = workspace.screen.id
  workspace.change(project => project.screens.retain(it => it.id != id))
}

pub fn reorder(move: Move<Int>) {
  // Until a screen is chosen, the open one is whichever comes first.
  workspace.open_screen(workspace.screen.id)
  workspace.change(project => move.apply(edit project.screens, it => it.id))
}
