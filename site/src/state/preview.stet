// The preview, which runs the open screen's plan against the make-believe machine.
import ../rules/simulation { Simulation }
import ../rules/values { Value }
import ./costs
import ./navigation
import ./workspace

const tick_ms = 50

pub var is_running = false

// It's none while the panel is being edited.
pub var simulation: Simulation? = none

live is_in_view = @is_running and navigation.section == :panel

pub live alarms = workspace.checked.values.filter(value => value.is_alarm)

pub fn toggle() {
  @is_running = not @is_running
  @simulation = if @is_running { Simulation(workspace.checked, costs.current) } else { none }
}

pub fn is_tripped(alarm: Value) -> Bool { @simulation?.machine.is_tripped(alarm) else false }

pub fn set_tripped(alarm: Value, is_on: Bool) {
  if edit @simulation is some(running) { running.set_tripped(alarm, is_on) }
}

task follow_the_plan {
  run while @is_in_view
  restart on costs.current

  if edit @simulation is some(running) { running.follow(workspace.checked, costs.current) }
}

// A change of plan doesn't restart this, or quick touches would stop the clock.
task run_the_line {
  run while @is_in_view

  loop {
    await sleep(Duration.from_ms(tick_ms))
    if edit @simulation is some(running) { running.advance(tick_ms) }
  }
}
