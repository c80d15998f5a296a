// Shows what will be exported, and warns of any screen that the line can't keep fresh.
import icons { Icon }
import extra/code_view { Code }
import widgets/dialog { Dialog }
import ../rules/bundle { file_name, write_bundle }
import ../rules/link { percent }
import ../state/costs
import ../state/files
import ../state/workspace

pub view ExportDialog(on.close) {
  live text = write_bundle(workspace.checked)

  <Dialog class="export" aria-label="Export" on.close={on.close()}>
    <h2>"Export {workspace.project.name}"</h2>
    <p class="muted">
      "One file has the layout and every screen's reading plan. You can open it here again."
    </p>
    for index, screen in workspace.project.screens {
      plan = costs.plans[index].plan
      if not plan.verdict.is_fresh {
        <p class="alert warning">
          "The connection can't keep {screen.name} fresh. Its load is {percent(plan.busy_us)}, and some answers will be late."
        </p>
      }
    }
    <Code text={@text} language="json" title={file_name(workspace.project.name)}/>
    <footer>
      <button on.click={on.close()}>"Close"</button>
      <button class="primary" autofocus on.click={files.download()}>
        <Icon name={icons.download}/>"Download"
      </button>
    </footer>
  </Dialog>
}
