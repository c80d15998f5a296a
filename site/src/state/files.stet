// Exporting the project, and replacing it with another.
import browser
import widgets/dialog
import widgets/toasts
import ../rules/bundle { file_name, read_bundle, write_bundle }
import ../rules/project { Project }
import ../rules/sample { empty_project, sample }
import ./selection
import ./workspace

pub fn download() {
  Files.download(File([write_bundle(workspace.checked)], file_name(workspace.project.name)))
}

pub fn download_saved_text() {
  if workspace.unreadable_text() is some(text) {
    Files.download(File([text], "saved-project.txt"))
  } else {
    toasts.show("The saved text is no longer in this browser.", kind: :error)
  }
}

// An export grows with the screens, which have no limit, so no file is turned down for its size.
pub action open(file: File) {
  skip if running

  text = await Files.read_text(file) else return turn_down("It isn't a text file.")
  opened = read_bundle(text) catch refusal { return turn_down(refusal.reason) }
  await replace_with(opened.project, "Open “{opened.project.name}”?")
}

pub action start_afresh() {
  skip if running

  await replace_with(empty_project(), "Start an empty project?")
}

pub action load_sample() {
  skip if running

  await replace_with(sample().project, "Load the sample?")
}

fn turn_down(reason: Str) {
  toasts.show("That file wasn't opened. {reason}", kind: :error, duration: 12s)
}

fn replace_with(take other: Project, question: Str) {
  detail = "It replaces “{workspace.project.name}”. To keep that, export it first. Undo goes back {workspace.undo_steps} steps, and not past a reload or a change in another tab."
  if not await dialog.confirm(question, detail: detail, accept: "Replace") { return }
  workspace.change(project => project = copy other)
  workspace.open_screen(other.screens[0].id)
  selection.select(none)
}
