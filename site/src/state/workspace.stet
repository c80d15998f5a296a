// The project that's being edited, which is saved in the browser, and the screen of it that's open.
import json
import storage
import extra/undo { History }
import widgets/toasts
import ../rules/checked { Checked, check }
import ../rules/project { Project }
import ../rules/sample { sample }

// Saved text is checked as any edit is, since another version or a person may have written it.
fn read_saved(text: Str) -> Project? {
  found = try json.try_decode<Project>(text)
  (check(found) catch _ { return none }).project
}

// Each step is a whole copy of the project.
pub const undo_steps = 200

var history = History<Project>.new(max_steps: undo_steps)
var chosen_screen_id: Int? = none

// Earlier versions saved the project here. It's only read, until this version has saved one.
live inherited = storage.slot("project", sample().project, from_text: read_saved)

// This area outlasts a crash. An undo that reached back past another tab's change would erase it.
live saved = storage.slot(
  "project",
  @inherited.value,
  from_text: read_saved,
  area: :unsent,
  on.outside_change: @history.clear(),
)

pub live checked: Checked = check(@saved.value) catch _ { panic("only a sound project is saved") }
pub live project = @checked.project

pub live is_saved_project_unreadable =
  @saved.is_unreadable or (@saved.found is none and @inherited.is_unreadable)

// If another tab has saved over the text without this one hearing, the slot has set it aside.
pub fn unreadable_text() -> Text? {
  texts = [
    Storage.get(:unsent, "project"),
    Storage.get(:unsent, "project.unread"),
    Storage.get(:local, "project"),
  ]
  texts.filter_map(text => text).first_where(text => read_saved(text) is none)
}

pub live can_undo = @history.can_undo()
pub live can_redo = @history.can_redo()

// If the chosen screen has gone, the first one is open.
pub live screen_index = @project.screens.find_where(it => it.id == @chosen_screen_id) else 0
pub live screen = @project.screens[@screen_index]

pub fn open_screen(id: Int) { @chosen_screen_id = id }

// Every edit comes through here. One that would break a rule is refused, and gives false.
pub fn change(make_change: fn(edit Project)) -> ignorable Bool {
  var changed = copy @project
  make_change(edit changed)
  if changed == @project { return true }
  accepted = check(changed) catch problem {
    refuse(problem.explain())
    return false
  }

  before = copy @project
  if not save(accepted.project) { return false }
  @history.record(before)
  true
}

type OutOfDate {}

// A tab that was frozen may have missed another's saves. Its change was meant for the project that
// it showed, so that's refused and the tab catches up.
fn save(version: Project) -> ignorable Bool {
  shown = copy @project
  @saved.change(newest => {
    if newest != shown { fail OutOfDate {} }
    newest = copy version
  }) catch _ {
    @saved.read_again()
    refuse("Another tab has changed the project. This is its version.")
    return false
  }

  true
}

pub fn refuse(reason: Str) {
  toasts.show("Not changed. {reason}", kind: :error, duration: 9s)
}

pub fn undo() {
  var earlier = copy @project
  if @history.undo(edit earlier) { return_to(earlier) }
}

pub fn redo() {
  var later = copy @project
  if @history.redo(edit later) { return_to(later) }
}

// Opens the screen that differs, if any does, so that the step can be seen.
fn return_to(version: Project) {
  if version.screens.first_where(it => not @project.screens.has(it)) is some(differing) {
    open_screen(differing.id)
  }

  save(version)
}
