// The project that's being edited, and the screen of it that's open.
import ../rules/sample { sample }

var chosen_screen_id: Int? = none

pub live checked = sample()
pub live project = @checked.project

// If the chosen screen has gone, the first one is open.
pub live screen_index = @project.screens.find_where(it => it.id == @chosen_screen_id) else 0
pub live screen = @project.screens[@screen_index]

pub fn open_screen(id: Int) { @chosen_screen_id = id }
