// The values that a project reads from the controller.
import ./memory { Span }
import ./project { Alarm, Part, Project, Widget }
import ./rate { Rate }
import ./requests { Need }
import ./slots { Kind, Slot, part_slot, words_of }

// A value's owner is a widget or an alarm. Only a motor's values have a part.
pub data Value {
  owner_id: Int,
  owner_name: Text,
  part_name: Text? = none,
  span: Span,
  kind: Kind,
  rate: Rate,
  is_alarm: Bool = false,
} where span.size() == kind.words()

pub fn Value.name(self) -> Text {
  if @part_name is some(part) { "{@owner_name}: {part}" } else { @owner_name }
}

pub fn Value.need(self) -> Need { Need { span: @span, rate: @rate } }

pub fn Value.slot(self) -> Slot { Slot { address: @span.start, kind: @kind } }

spec fn is_at(value: Value, address: Int, words: Int) -> Bool {
  value.span.start == address and value.span.end == address + words
}

spec fn is_for_part(value: Value, part: Part, motor: Widget) -> Bool {
  is_at(value, motor.address + part.offset, words_of(part.role))
    and value.kind == match part.role {
      :state(bit) | :alarm(bit) => Kind.bit(bit)
      :number(quantity) => Kind.number(quantity)
    }
    and if part.role is :alarm(_) {
      value.is_alarm
    } else {
      not value.is_alarm and value.rate == (part.rate else motor.rate)
    }
}

// What a widget shows. A motor has a value for each part of its block, in the same order.
pub fn values_of(widget: Widget, project: Project) -> List<Value> {
  claim every value in result { value.owner_id == widget.id }
  claim match widget.content {
    :meter(meter) => result.size == 1
      and is_at(result[0], widget.address, meter.quantity.format.words)
      and result[0].kind == :number(meter.quantity)
      and result[0].rate == widget.rate
    :lamp(lamp) => result.size == 1
      and is_at(result[0], widget.address, 1)
      and result[0].kind == :bit(lamp.bit)
      and result[0].rate == widget.rate
    :motor(motor) => if project.block(motor.block_id) is some(block) {
      result.size == block.parts.size
        and every index in 0..result.size { is_for_part(result[index], block.parts[index], widget) }
    } else {
      result.is_empty()
    }
  }

  claim every value in result {
    if value.is_alarm { value.rate == project.alarm_rate }
  }

  match widget.content {
    :meter(meter) => [only_value(widget, :number(meter.quantity))]
    :lamp(lamp) => [only_value(widget, :bit(lamp.bit))]
    :motor(motor) => {
      block = project.block(motor.block_id) else return []
      block.parts.map(part => value_of_part(part, widget, project.alarm_rate))
    }
  }
}

fn only_value(widget: Widget, take kind: Kind) -> Value {
  span = Slot { address: widget.address, kind }.span()
  Value { owner_id: widget.id, owner_name: widget.name, span, kind, rate: widget.rate }
}

fn value_of_part(part: Part, motor: Widget, alarm_rate: Rate) -> Value {
  slot = part_slot(part, motor.address)
  is_alarm = part.role is :alarm(_)
  Value {
    owner_id: motor.id,
    owner_name: motor.name,
    part_name: part.name,
    span: slot.span(),
    kind: slot.kind,
    rate: if is_alarm { alarm_rate } else { part.rate else motor.rate },
    is_alarm,
  }
}

fn value_of_alarm(alarm: Alarm, rate: Rate) -> Value {
  kind = Kind.bit(alarm.bit)
  span = Slot { address: alarm.address, kind }.span()
  Value { owner_id: alarm.id, owner_name: alarm.message, span, kind, rate, is_alarm: true }
}

// Nothing that the project shows or watches is missing from these values.
pub spec fn is_complete(values: [Value], project: Project) -> Bool {
  has_alarms = every alarm in project.alarms {
    any value in values {
      value.is_alarm
        and value.span.start == alarm.address
        and value.kind == :bit(alarm.bit)
        and value.rate == project.alarm_rate
    }
  }

  has_alarms and every screen in project.screens { has_widgets(values, screen.widgets, project) }
}

spec fn has_widgets(values: [Value], widgets: [Widget], project: Project) -> Bool {
  every widget in widgets {
    every value in values_of(widget, project) { values.has(value) }
  }
}

spec fn is_from(project: Project, value: Value) -> Bool {
  is_an_alarm = any alarm in project.alarms { is_at(value, alarm.address, 1) }
  is_an_alarm or any screen in project.screens {
    any widget in screen.widgets { values_of(widget, project).has(value) }
  }
}

spec fn value_count(widget: Widget, project: Project) -> Int {
  if widget.content is :motor(motor) { project.block(motor.block_id)?.parts.size else 0 } else { 1 }
}

pub fn all_values(project: Project) -> List<Value> {
  claim is_complete(result, project)

  // Nothing is made up or counted twice, which could get a sound project refused.
  claim every value in result { is_from(project, value) }
  claim result.size
    == project.alarms.size
      + project.screens.sum(screen => screen.widgets.sum(widget => value_count(widget, project)))

  claim result
    == project.alarms.map(alarm => value_of_alarm(alarm, project.alarm_rate))
      + project.screens.flat_map(screen => screen.widgets.flat_map(it => values_of(it, project)))

  var values = project.alarms.map(alarm => value_of_alarm(alarm, project.alarm_rate))
  for screen in project.screens {
    for widget in screen.widgets { values.append(values_of(widget, project)) }
  }

  values
}
