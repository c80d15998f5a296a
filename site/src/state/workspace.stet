// The project that's being edited, and the screen of it that's open.
import json
import storage
import ../rules/checked { Checked, check }
import ../rules/project { Project }
import ../rules/sample { sample }

// Saved text is checked as any edit is, since another version or a person may have written it.
fn read_saved(text: Str) -> Project? {
  found = try json.try_decode<Project>(text)
  (check(found) catch _ { return none }).project
}

live saved = storage.slot("project", sample().project, from_text: read_saved)

var chosen_screen_id: Int? = none

pub live checked: Checked = check(@saved.value) catch _ { panic("only a sound project is saved") }
pub live project = @checked.project

// If the chosen screen has gone, the first one is open.
pub live screen_index = @project.screens.find_where(it => it.id == @chosen_screen_id) else 0
pub live screen = @project.screens[@screen_index]

pub fn open_screen(id: Int) { @chosen_screen_id = id }
