// The panel as it's edited.
import ../rules/link { percent }
import ../rules/machine { Machine }
import ../rules/project { Widget }
import ../rules/reading { blank_reading, still_reading }
import ../rules/values { values_of }
import ../state/costs
import ../state/gesture
import ../state/selection
import ../state/workspace
import ./faces { Face }
import ./panel { Panel, Placed }

live machine = Machine(workspace.checked.values)

pub view Editor() {
  <Panel>
    view message() { <span class="project-name">{workspace.project.name}</span> }
    <div class="grid" on.pointerdown={selection.select(none)}>
      if workspace.screen.widgets.is_empty() {
        <p>"This screen is empty. Click a part above, or drag it here."</p>
      }
    </div>
    for widget in workspace.screen.widgets { <EditedWidget widget={widget}/> }
    if gesture.new_frame is some(frame) { <Placed frame={frame} class="landing">""</Placed> }
  </Panel>
}

view EditedWidget(widget: Widget) {
  live readings = values_of(widget, workspace.project).map(value => if widget.is_hidden {
    blank_reading(value)
  } else {
    still_reading(value, @machine)
  })

  cost = costs.costliest_widgets.first_where(share => share.widget_id == widget.id)

  <Placed
    frame={gesture.frame_of(widget)}
    class="widget"
    class.selected={selection.is_selected(widget.id)}
    role="button"
    tabindex="0"
    aria-label="{widget.content.label()} {widget.name}"
    aria-description={if widget.is_hidden { "Hidden" } else { none }}
    aria-pressed={selection.is_selected(widget.id)}
    on.focus={selection.select(widget.id)}
    on.keydown.enter.prevent={
      selection.select(widget.id)
      Window.focus("widget-name")
    }
    on.pointerdown={
      selection.select(widget.id)
      gesture.press(:move(widget), event)
    }
    on.touchmove={if gesture.is_dragging { event.prevent_default() }}
  >
    <Face widget={widget} readings={@readings}/>
    if widget.is_hidden { <span class="hidden-mark">"Hidden"</span> }
    if cost is some(share) {
      <span class="cost" data-tip="One of this screen's costliest blocks">
        {percent(share.busy_us)}
      </span>
    }
    if selection.is_selected(widget.id) {
      <span
        class="grip"
        on.pointerdown={
          event.stop_propagation()
          gesture.press(:resize(widget), event)
        }
      ></span>
    }
  </Placed>
}
