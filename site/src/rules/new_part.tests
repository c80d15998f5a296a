import ./checked { max_values }
import ./fixtures { accepted, drive_type, gauge, small_project, tag, widget, with_unused_tags }
import ./memory { Zone }
import ./project { Alarm, Lamp, Quantity }
import ./values { all_values }

test "a new number keeps clear of tags" {
  project = with_unused_tags()
  number = Role.number(Quantity { format: :int16 })
  expect new_part(accepted(project), project.blocks[0], number)?.offset == 6
}

test "an unused motor tag in a forbidden range doesn't keep its block from growing" {
  var project = Project { ..small_project(), tags: [tag(50, "Spare", 1000, drive_type)] }
  project.controller.forbidden.push(Zone { first: 1000, last: 2000, reason: "" })
  expect new_part(accepted(project), project.blocks[0], :number(Quantity {
    format: :int16,
  }))?.offset == 5
}

// The words and bits are few, so that things often share them.
type Word = Int where 198 <= it <= 206
type LowBit = Int where 0 <= it <= 4
type Holder = alarm | lamp | gauge | motor | bit_tag | number_tag | motor_tag | part | number_part

data Thing { holder: Holder, word: Word, bit: LowBit, is_hidden: Bool, is_a_starter: Bool }

fn add_thing(edit project: Project, thing: Thing) {
  (id, word, bit) = (project.unused_id(), thing.word, thing.bit)
  motor = Motor { block_id: if thing.is_a_starter { 60 } else { 30 } }
  edit widgets = project.screens[0].widgets
  edit parts = project.blocks[if thing.is_a_starter { 1 } else { 0 }].parts
  number = Role.number(Quantity { format: :int16 })
  match thing.holder {
    :alarm => project.alarms.push(Alarm { id, message: "A", address: word, bit })
    :lamp => widgets.push(widget(id, "L", word, :s1, :lamp(Lamp { bit })))
    :gauge => widgets.push(widget(id, "G", word, :s1, gauge(:int16)))
    :motor => widgets.push(widget(id, "M", word, :s1, :motor(motor)))
    :bit_tag => project.tags.push(tag(id, "T{id}", word, :bit(bit)))
    :number_tag => project.tags.push(tag(id, "T{id}", word, :number(:int16)))
    :motor_tag => project.tags.push(tag(id, "T{id}", word, :motor(motor)))
    :part => parts.push(Part { id, name: "P", offset: word % 2, role: :state(bit) })
    :number_part => parts.push(Part { id, name: "N", offset: word % 2, role: number })
  }

  for edit added in widgets {
    if added.id == id { added.is_hidden = thing.is_hidden }
  }
}

// The model lists what's taken as (word, bit), from the settings alone. Its numbers have one word.
fn whole_word(word: Int) -> List<(Int, Int)> { List.filled_by(16, bit => (word, bit)) }

fn bits_of(block: Block, base: Int) -> List<(Int, Int)> {
  block.parts.flat_map(part => match part.role {
    :state(bit) | :alarm(bit) => [(base + part.offset, bit)]
    :number(_) => whole_word(base + part.offset)
  })
}

fn bits_in(project: Project) -> List<(Int, Int)> {
  var bits: List<(Int, Int)> = project.alarms.map(alarm => (alarm.address, alarm.bit))
  for it in project.widgets() {
    match it.content {
      :meter(_) => bits.append(whole_word(it.address))
      :lamp(lamp) => bits.push((it.address, lamp.bit))
      :motor(motor) =>
        bits.append(bits_of(project.block(motor.block_id) else panic("no block"), it.address))
    }
  }

  for it in project.tags {
    match it.tag_type {
      :number(_) => bits.append(whole_word(it.address))
      :bit(bit) => bits.push((it.address, bit))
      :motor(motor) =>
        bits.append(bits_of(project.block(motor.block_id) else panic("no block"), it.address))
    }
  }

  bits
}

test "a new lamp or alarm gets the lowest spare bit of its word, or else a number's offset" (
  things: List<Thing>,
  is_alarm: Bool,
) {
  var project = small_project()
  project.blocks[0].parts.truncate(2)
  project.blocks.push(Block { id: 60, name: "Starter" })
  for thing in things { add_thing(edit project, thing) }
  if all_values(project).size > max_values { return }
  (checked, block) = (accepted(project), project.blocks[0])

  bases = project.motors_of(30).map(it => it.address) + project.tags_of(30).map(it => it.address)
  (taken, own) = (bits_in(project), bits_of(block, 0))
  lowest = List
    .filled_by(16, bit => bit)
    .first_where(bit => not own.has((0, bit)) and not bases.any(base => taken.has((base, bit))))
  number = new_part(checked, block, :number(Quantity { format: :int16 })) else panic("there's room")
  (offset, bit) = if lowest is some(spare) { (0, spare) } else { (number.offset, 0) }

  part = new_part(checked, block, if is_alarm { :alarm(0) } else { :state(0) })
    else panic("there's room")
  expect part.offset == offset
  expect part.role == if is_alarm { Role.alarm(bit) } else { Role.state(bit) }
}
