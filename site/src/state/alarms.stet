// Changes to the project's own alarms.
import ../rules/naming { unused_name }
import ../rules/new_alarm { free_alarm_bit }
import ../rules/project { Alarm }
import ./workspace

pub fn add() {
  (address, bit) = free_alarm_bit(workspace.checked)
    else return workspace.refuse("The controller has no free words left for it.")
  message = unused_name("Alarm", workspace.project.alarms.map(it => it.message))
  workspace.change(project => project.alarms.push(Alarm {
    id: project.unused_id(),
    message,
    address,
    bit,
  }))
}

pub fn change(id: Int, make_change: fn(edit Alarm)) {
  workspace.change(project => {
    if edit project.alarms.first_where(it => it.id == id) is some(alarm) { make_change(edit alarm) }
  })
}

pub fn delete(id: Int) {
  workspace.change(project => project.alarms.retain(it => it.id != id))
}
