// The alarm bits, which are in the plan of every screen.
import fields
import icons { Icon }
import extra/data_table { Table, column }
import ../rules/bindings { alarm_reader }
import ../rules/project { Alarm }
import ../rules/values { Value }
import ../state/alarms
import ../state/workspace
import ./inputs { NameInput, NumberInput, RatePicker }
import ./tag_picker { TagPicker }

pub view AlarmsPage() {
  <section class="sheet">
    <div class="heading">
      <h2>"Alarms"</h2>
      <button on.click={alarms.add()}><Icon name={icons.plus}/>"Add an alarm"</button>
    </div>
    <p class="muted">
      "These bits are read whichever screen is open, so every screen pays for them."
    </p>
    <div class="alarm-rate">
      <RatePicker
        label="Read alarms every"
        rate={workspace.project.alarm_rate}
        on.pick={workspace.change(it => it.alarm_rate = value)}
      />
    </div>
    <OwnAlarms/>
  </section>
  <section class="sheet">
    <h2>"Alarms from motors"</h2>
    <p class="muted">
      "Each motor brings the alarms of its block, whichever screen it's on, and even if it's hidden."
    </p>
    <MotorAlarms/>
  </section>
}

view OwnAlarms() {
  live columns = [
    column("message", "Message", sortable: false),
    column("tag", "Tag", width: 200, has_data: false),
    column("address", "Address", sortable: false, width: 110),
    column("bit", "Bit", sortable: false, width: 90),
    data_table.actions_column("Actions", width: 56),
  ]
  live own =
    data_table.table(workspace.project.alarms, alarm => "{alarm.id}", @columns, is_paged: false)

  <Table table={@own} label="Alarms" empty="There are no alarms yet.">
    view cell(alarm, field) {
      <AlarmCell alarm={alarm} field={field} key={alarm.id}/>
    }
  </Table>
}

view AlarmCell(alarm: Alarm, field: Str) {
  match field {
    "message" => <NameInput
      class="message"
      aria-label="Message of {alarm.message}"
      name={alarm.message}
      on.rename={alarms.change(alarm.id, it => it.message = value)}
    />
    "tag" => <TagPicker
      user_id={alarm.id}
      reader={alarm_reader(alarm)}
      label="Tag of {alarm.message}"
    />
    "address" => <NumberInput
      aria-label="Address of {alarm.message}"
      disabled={alarm.tag_id is not none}
      number={alarm.address}
      on.enter={alarms.change(alarm.id, it => it.address = value)}
    />
    "bit" => <NumberInput
      aria-label="Bit of {alarm.message}"
      disabled={alarm.tag_id is not none}
      number={alarm.bit}
      on.enter={alarms.change(alarm.id, it => it.bit = value)}
    />
    else => <button
      class="ghost icon small"
      aria-label="Delete {alarm.message}"
      data-tip="Delete"
      on.click={alarms.delete(alarm.id)}
    >
      <Icon name={icons.trash}/>
    </button>
  }
}

data MotorAlarm { number: Int, message: Text, address: Int, bit: Int }
MotorAlarm is fields.Fields

fn motor_alarms(values: [Value]) -> List<MotorAlarm> {
  var found = List<MotorAlarm>()
  for number, value in values {
    if value.is_alarm and value.part_name is not none and value.kind is :bit(bit) {
      found.push(MotorAlarm { number, message: value.name(), address: value.span.start, bit })
    }
  }

  found
}

view MotorAlarms() {
  live columns = [
    column("message", "Message"),
    column("address", "Address", width: 110),
    column("bit", "Bit", width: 90),
  ]
  live brought = data_table.table(
    motor_alarms(workspace.checked.values),
    alarm => "{alarm.number}",
    @columns,
    is_paged: false,
  )

  <Table
    table={@brought}
    class="motor-alarms"
    label="Alarms from motors"
    empty="No motor has an alarm."
  />
}
