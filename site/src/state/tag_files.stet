// Importing and downloading the list of tags.
import browser
import widgets/toasts
import ../rules/importing { Import, Refusal, import_file }
import ../rules/project { Project }
import ../rules/tag_list { write_list }
import ./workspace

pub type Outcome = accepted(Import) | refused(Refusal)

// The file that's waiting to be applied or canceled.
var waiting: Text? = none

// It follows the project, so applying it can't erase what another tab has done meanwhile.
pub live outcome: Outcome? = @waiting.map(text => outcome_of(text, workspace.project))

fn outcome_of(text: Str, project: Project) -> Outcome {
  :accepted(import_file(text, project) catch refusal { return :refused(refusal) })
}

pub action choose(file: File) {
  skip if running

  @waiting = await Files.read_text(file)
  if @waiting is none {
    toasts.show("No tags were imported. That file isn't UTF-8 text.", kind: :error, duration: 12s)
  }
}

pub fn apply() {
  some(:accepted(found)) = @outcome else return
  imported = copy found.checked.project
  if workspace.change(project => project = copy imported) { cancel() }
}

pub fn cancel() { @waiting = none }

pub fn download() {
  Files.download(File([write_list(workspace.project)], "tags.csv"))
}
