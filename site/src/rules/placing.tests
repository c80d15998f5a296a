import ./checked { max_values }
import ./fixtures { accepted, checked_small_project, drive_type, gauge, small_project, tag, widget }
import ./memory { Zone }
import ./model { is_sound }
import ./project { Alarm, Quantity }
import ./values { all_values }

expect unused_name("Gauge", ["Gauge 1", "Gauge 3"]) == "Gauge 2"

test "free words avoid values, forbidden zones and the end of the memory" {
  checked = checked_small_project()
  expect free_words(checked, 1, 100) == 103
  expect free_words(checked, 2, 100) == 109
  expect free_words(checked, 2, 4095) == 1
  expect free_words(checked, 4000, 0) is none
}

test "a motor is given room for its whole block" {
  checked = checked_small_project()
  var screen = copy checked.project.screens[1]
  screen.widgets[0].address = 196
  motor = blank_widget(checked.project, :motor(Motor { block_id: 30 }))
  expect free_address(checked, screen, motor) == 205
  expect free_address(checked, screen, blank_widget(checked.project, gauge(:float64))) == 196
}

type Near = Int where 0 <= it <= 40

// Only three short runs of words are left, so that there's often just one place, or none.
test "a motor gets an address just when there's one at which it can be read" (
  offsets: [Near; 2],
  runs: [(Near, Near); 3],
) {
  var project = Project { ..small_project(), alarms: [] }
  project.screens = [Screen { id: 1, name: "Rig" }]
  project.blocks[0].parts = [
    Part { id: 31, name: "Running", offset: offsets[0], role: :state(0) },
    Part { id: 32, name: "Fault", offset: offsets[1], role: :alarm(1) },
  ]
  project.controller.forbidden = [Zone { first: 50, last: 4095, reason: "" }]
  for word in 0..50 {
    if not runs.any(((start, size)) => start <= word < start + size % 4) {
      project.controller.forbidden.push(Zone { first: word, last: word, reason: "" })
    }
  }

  motor = blank_widget(project, :motor(Motor { block_id: 30 }))
  if free_address(accepted(project), project.screens[0], motor) is some(address) {
    expect is_sound(with_widget(project, Widget { ..motor, address }))
  } else {
    for address in 0..50 {
      expect not is_sound(with_widget(project, Widget { ..motor, address }))
    }
  }
}

fn with_widget(project: Project, take widget: Widget) -> Project {
  var changed = copy project
  changed.screens[0].widgets.push(widget)
  changed
}

test "a new frame takes the first gap that's large enough" {
  screen = checked_small_project().project.screens[0]
  expect free_frame(screen, Frame { x: 0, y: 0, width: 18, height: 5 })?.x == 30
  expect free_frame(screen, Frame { x: 0, y: 0, width: 19, height: 5 })?.y == 10
  expect free_frame(screen, Frame { x: 0, y: 0, width: 19, height: 17 }) is none
}

test "new widgets, alarms and parts keep clear of tags" {
  var project = small_project()
  project.tags = [
    tag(50, "Next", 109, :number(:float32)),
    tag(51, "Spare", 111, drive_type),
    tag(52, "Stop", 0, :bit(0)),
    tag(53, "Beyond", 116, :number(:int16)),
  ]
  checked = accepted(project)
  expect free_address(checked, project.screens[0], blank_widget(project, gauge(:int16))) == 117
  expect free_alarm_bit(checked) == (0, 1)
  expect new_part(checked, project.blocks[0], :number(Quantity { format: :int16 }))?.offset == 6

  project.tags[2].tag_type = :number(:int16)
  expect free_alarm_bit(accepted(project)) == (1, 0)
}

test "an unused motor tag in a forbidden range doesn't keep its block from growing" {
  var project = Project { ..small_project(), tags: [tag(50, "Spare", 1000, drive_type)] }
  project.controller.forbidden.push(Zone { first: 1000, last: 2000, reason: "" })
  expect new_part(accepted(project), project.blocks[0], :number(Quantity {
    format: :int16,
  }))?.offset == 5
}

// The words and bits are few, so that things often share them.
type Word = Int where 198 <= it <= 206
type LowBit = Int where 0 <= it <= 4
type Holder = alarm | lamp | gauge | motor | bit_tag | number_tag | motor_tag | part | number_part

data Thing { holder: Holder, word: Word, bit: LowBit, is_hidden: Bool, is_a_starter: Bool }

fn add_thing(edit project: Project, thing: Thing) {
  (id, word, bit) = (project.unused_id(), thing.word, thing.bit)
  motor = Motor { block_id: if thing.is_a_starter { 60 } else { 30 } }
  edit widgets = project.screens[0].widgets
  edit parts = project.blocks[if thing.is_a_starter { 1 } else { 0 }].parts
  number = Role.number(Quantity { format: :int16 })
  match thing.holder {
    :alarm => project.alarms.push(Alarm { id, message: "A", address: word, bit })
    :lamp => widgets.push(widget(id, "L", word, :s1, :lamp(Lamp { bit })))
    :gauge => widgets.push(widget(id, "G", word, :s1, gauge(:int16)))
    :motor => widgets.push(widget(id, "M", word, :s1, :motor(motor)))
    :bit_tag => project.tags.push(tag(id, "T{id}", word, :bit(bit)))
    :number_tag => project.tags.push(tag(id, "T{id}", word, :number(:int16)))
    :motor_tag => project.tags.push(tag(id, "T{id}", word, :motor(motor)))
    :part => parts.push(Part { id, name: "P", offset: word % 2, role: :state(bit) })
    :number_part => parts.push(Part { id, name: "N", offset: word % 2, role: number })
  }

  for edit added in widgets {
    if added.id == id { added.is_hidden = thing.is_hidden }
  }
}

// The model lists what's taken as (word, bit), from the settings alone. Its numbers have one word.
fn whole_word(word: Int) -> List<(Int, Int)> { List.filled_by(16, bit => (word, bit)) }

fn bits_of(block: Block, base: Int) -> List<(Int, Int)> {
  block.parts.flat_map(part => match part.role {
    :state(bit) | :alarm(bit) => [(base + part.offset, bit)]
    :number(_) => whole_word(base + part.offset)
  })
}

fn bits_in(project: Project) -> List<(Int, Int)> {
  var bits: List<(Int, Int)> = project.alarms.map(alarm => (alarm.address, alarm.bit))
  for it in project.widgets() {
    match it.content {
      :meter(_) => bits.append(whole_word(it.address))
      :lamp(lamp) => bits.push((it.address, lamp.bit))
      :motor(motor) =>
        bits.append(bits_of(project.block(motor.block_id) else panic("no block"), it.address))
    }
  }

  for it in project.tags {
    match it.tag_type {
      :number(_) => bits.append(whole_word(it.address))
      :bit(bit) => bits.push((it.address, bit))
      :motor(motor) =>
        bits.append(bits_of(project.block(motor.block_id) else panic("no block"), it.address))
    }
  }

  bits
}

test "a new lamp or alarm gets the lowest spare bit of its word, or else a number's offset" (
  things: List<Thing>,
  is_alarm: Bool,
) {
  var project = small_project()
  project.blocks[0].parts.truncate(2)
  project.blocks.push(Block { id: 60, name: "Starter" })
  for thing in things { add_thing(edit project, thing) }
  if all_values(project).size > max_values { return }
  (checked, block) = (accepted(project), project.blocks[0])

  bases = project.motors_of(30).map(it => it.address) + project.tags_of(30).map(it => it.address)
  (taken, own) = (bits_in(project), bits_of(block, 0))
  lowest = List
    .filled_by(16, bit => bit)
    .first_where(bit => not own.has((0, bit)) and not bases.any(base => taken.has((base, bit))))
  number = new_part(checked, block, :number(Quantity { format: :int16 })) else panic("there's room")
  (offset, bit) = if lowest is some(spare) { (0, spare) } else { (number.offset, 0) }

  part = new_part(checked, block, if is_alarm { :alarm(0) } else { :state(0) })
    else panic("there's room")
  expect part.offset == offset
  expect part.role == if is_alarm { Role.alarm(bit) } else { Role.state(bit) }
}
