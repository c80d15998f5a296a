// Everything that an engineer sets up. This is what's saved, and what an export calls the layout.
import fields
import json { Json }
import ./frame { Frame }
import ./link { Link }
import ./memory { Address, Controller }
import ./rate { Rate }

pub table Format | words: Size | label: Str {
  int16          | 1           | "16-bit integer"
  int32          | 2           | "32-bit counter"
  float32        | 2           | "32-bit float"
  float64        | 4           | "64-bit float"
}

pub type Bit = Int where 0 <= it <= 15, "A word has bits 0 to 15."
pub type Offset = Int where 0 <= it <= 255, "An offset is 0 to 255 words."
pub type Thousandths = Decimal(3)
pub type Bound = Thousandths where -999_999_999 <= it <= 999_999_999, "That has too many digits."

pub fn bound_text(bound: Bound) -> Text { "{bound}".without_trailing_zeros() }

// How a number is stored, and the range over which it's drawn.
pub data Quantity { format: Format, low: Bound = 0, high: Bound = 100, unit: Text = "" }
  where low < high, "The minimum has to be less than the maximum."

pub Quantity is fields.Fields

// No version is written, since JSON's 6 and 6.000 are the same number.
pub Quantity is Json {
  version = 2
  fn upgrade(take old: QuantityV1) -> Quantity {
    Quantity {
      format: old.format,
      low: Thousandths(old.low),
      high: Thousandths(old.high),
      unit: old.unit,
    }
  }
}

// A scale's ends used to be whole numbers.
type BoundV1 = Int where -999_999_999 <= it <= 999_999_999, "That has too many digits."

data QuantityV1 { format: Format, low: BoundV1 = 0, high: BoundV1 = 100, unit: Text = "" }
  where low < high, "The minimum has to be less than the maximum."

pub QuantityV1 is Json

pub table Style | label: Str {
  gauge         | "Gauge"
  trend         | "Trend"
  tank          | "Tank"
  readout       | "Readout"
}

pub table Color | label: Str {
  green         | "Green"
  amber         | "Amber"
  red           | "Red"
  blue          | "Blue"
}

pub data Meter { style: Style, quantity: Quantity }
pub data Lamp { bit: Bit, color: Color = :green }
pub data Motor { block_id: Int }

pub type Content = meter(Meter) | lamp(Lamp) | motor(Motor)
pub Content is Json { tag = :member("type") }

pub fn Content.label(self) -> Text {
  match self {
    :meter(meter) => meter.style.label
    :lamp(_) => "Lamp"
    :motor(_) => "Motor"
  }
}

// A motor's address is its base, to which the offsets of its block's parts are added. A widget or
// an alarm that's bound to a tag still has its own address and type, which are kept the same as the
// tag's. A hidden widget keeps its words, so showing it can't break a rule.
pub data Widget {
  key id: Int,
  name: Text,
  frame: Frame,
  address: Address,
  rate: Rate,
  content: Content,
  tag_id: Int? = none,
  is_hidden: Bool = false,
}

pub Widget is Json {
  is_hidden as "hidden"
  omits_defaults = true
}

pub data Screen { key id: Int, name: Text, widgets: List<Widget> = [] }

// What the operator sees.
pub fn Screen.shown_widgets(self) -> List<Widget> {
  claim every widget in result { @widgets.has(widget) and not widget.is_hidden }
  claim every widget in @widgets { widget.is_hidden or result.has(widget) }

  @widgets.filter(widget => not widget.is_hidden)
}

pub type Role = state(Bit) | alarm(Bit) | number(Quantity)

pub fn Role.label(self) -> Str {
  match self {
    :state(_) => "Lamp"
    :alarm(_) => "Alarm"
    :number(_) => "Number"
  }
}

// A number has no bit to change.
pub fn Role.with_bit(self, bit: Bit) -> Role {
  match self {
    :state(_) => :state(bit)
    :alarm(_) => :alarm(bit)
    :number(_) => self
  }
}

// A part with no rate of its own is read at its motor's. An alarm is always read at the alarm rate.
pub data Part { key id: Int, name: Text, offset: Offset, role: Role, rate: Rate? = none }

// A faceplate that's defined once, and placed for any number of motors.
pub data Block { key id: Int, name: Text, parts: List<Part> = [] }

pub data Alarm { key id: Int, message: Text, address: Address, bit: Bit, tag_id: Int? = none }
pub Alarm is fields.Fields

pub type TagType = number(Format) | bit(Bit) | motor(Motor)

// A name for one of the controller's values, or for all of a motor's. Nothing reads it by itself.
pub data Tag { key id: Int, name: Text, address: Address, tag_type: TagType }
pub Tag is Json { tag_type as "type" }
pub Tag is fields.Fields

pub data Project {
  name: Text,
  controller: Controller,
  link: Link,
  alarm_rate: Rate,
  alarms: List<Alarm> = [],
  blocks: List<Block> = [],
  screens: List<Screen>,
  tags: List<Tag> = [],
}

pub Project is Json

pub fn Project.widgets(self) -> List<Widget> { @screens.flat_map(screen => screen.widgets) }

pub fn Project.block(self, id: Int) -> read Block? {
  claim if result is some(found) {
    found.id == id and @blocks.has(found)
  } else {
    every block in @blocks { block.id != id }
  }

  @blocks.first_where(block => block.id == id)
}

pub fn Project.tag(self, id: Int) -> read Tag? {
  claim if result is some(found) {
    found.id == id and @tags.has(found)
  } else {
    every tag in @tags { tag.id != id }
  }

  @tags.first_where(tag => tag.id == id)
}

pub fn Project.type_label(self, tag_type: TagType) -> Text {
  match tag_type {
    :number(format) => format.label
    :bit(_) => "Bit"
    :motor(motor) => "Motor: {@block(motor.block_id)?.name else "no block"}"
  }
}

pub fn Project.motors_of(self, block_id: Int) -> List<Widget> {
  @widgets().filter(widget => widget.content == :motor(Motor { block_id }))
}

pub fn Project.tags_of(self, block_id: Int) -> List<Tag> {
  @tags.filter(tag => tag.tag_type == :motor(Motor { block_id }))
}

// Screens, widgets, blocks, parts, alarms and tags are all numbered in one series.
pub fn Project.ids(self) -> List<Int> {
  var ids = @screens.map(it => it.id) + @widgets().map(it => it.id) + @alarms.map(it => it.id)
  for block in @blocks { ids.append([block.id] + block.parts.map(it => it.id)) }
  ids + @tags.map(it => it.id)
}

pub fn Project.unused_id(self) -> Int {
  // It's new, and as small as the number of things allows, so that it's never too large to accept.
  claim not @ids().has(result) and 1 <= result <= @ids().size + 1

  in_order = @ids().sorted()
  var id = 1
  for index, taken in in_order {
    invariant every earlier in 0..index { in_order[earlier] != id }

    if taken == id { id += 1 }
  }

  id
}

// The lowest that are free, for adding many things at once.
pub fn Project.unused_ids(self, count: Size) -> List<Int> {
  claim result.size == count and result.all_distinct(id => id)
  claim every id in result { id >= 1 and not @ids().has(id) }

  taken = Set.of(@ids())
  var found = List<Int>(), id = 0
  while found.size < count {
    invariant every it in found { 1 <= it <= id and not taken.has(it) }

    id += 1
    if not taken.has(id) { found.push(id) }
  }

  found
}
