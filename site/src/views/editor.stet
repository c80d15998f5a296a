// The panel as it's edited.
import ../rules/machine { Machine }
import ../rules/project { Widget }
import ../rules/reading { still_reading }
import ../rules/values { values_of }
import ../state/workspace
import ./faces { Face }
import ./panel { Panel, Placed }

live machine = Machine(workspace.checked.values)

pub view Editor() {
  <Panel>
    view message() { <span class="project-name">{workspace.project.name}</span> }
    for widget in workspace.screen.widgets { <EditedWidget widget={widget}/> }
  </Panel>
}

view EditedWidget(widget: Widget) {
  live readings = values_of(widget, workspace.project).map(value => still_reading(value, @machine))

  <Placed frame={widget.frame} class="widget"><Face widget={widget} readings={@readings}/></Placed>
}
