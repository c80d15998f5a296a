// The panel as its operator would see it, and the traffic that feeds it.
import icons { Icon }
import widgets/menus { CheckboxItem, Menu }
import ../rules/project { Widget }
import ../rules/simulation { Simulation, traffic_us }
import ../rules/values { values_of }
import ../state/preview
import ../state/workspace
import ./faces { Face }
import ./panel { Panel, Placed }
import ./traffic { Traffic }

pub view RunningPanel(simulation: Simulation) {
  <Panel>
    view message() { <AlarmBanner simulation={simulation}/> }
    for widget in workspace.screen.shown_widgets() {
      <RunningWidget widget={widget} simulation={simulation}/>
    }
  </Panel>
  <Traffic
    title="The last two seconds on the line"
    exchanges={simulation.traffic}
    from_us={simulation.now_ms * 1000 - traffic_us}
  />
}

view RunningWidget(widget: Widget, simulation: Simulation) {
  live values = values_of(widget, workspace.project)

  <Placed frame={widget.frame} class="running">
    <Face widget={widget} readings={@values.map(value => simulation.reading(value))}/>
  </Placed>
}

// It shows the alarms that the panel has read, which may lag behind the machine's.
view AlarmBanner(simulation: Simulation) {
  readings = preview.alarms.map(alarm => simulation.reading(alarm))
  raised = simulation.raised(preview.alarms).map(alarm => alarm.name())
  is_stale = readings.any(reading => reading.is_stale)

  <span class="banner" class.raised={not raised.is_empty()} class.lagging={is_stale} role="status">
    if not raised.is_empty() {
      <Icon name={icons.triangle_alert}/>
      <span>
        if raised.size > 1 {
          <span class="count">"{raised.size.with_commas()} alarms"</span> " · "
        }
        {raised.join(" · ")}
      </span>
    } else if is_stale {
      "Alarms are stale"
    } else if readings.any(reading => reading.samples.is_empty()) {
      "Reading the alarms…"
    } else {
      "No alarms"
    }
  </span>
}

pub view AlarmSwitches() {
  <div class="switches">
    <Menu disabled={preview.alarms.is_empty()}>
      view label() {
        <Icon name={icons.siren}/> "Trip an alarm" <Icon name={icons.chevron_down}/>
      }
      for index, alarm in preview.alarms key index {
        <CheckboxItem
          checked={preview.is_tripped(alarm)}
          on.click={preview.set_tripped(alarm, not preview.is_tripped(alarm))}
        >
          {alarm.name()}
        </CheckboxItem>
      }
    </Menu>
    <span class="muted">"The values are made up, but arrive as the plan reads them."</span>
  </div>
}
