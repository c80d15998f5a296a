// Where a new widget goes, on the screen and in the controller's memory.
import ./checked { Checked }
import ./frame { Frame, columns, rows }
import ./memory { Address, Span, Zone, word_count }
import ./project {
  Bit, Block, Content, Lamp, Meter, Motor, Offset, Part, Project, Quantity, Role, Screen, Style,
  Tag, Widget,
}
import ./slots { part_slot, words_of }
import ./tags { slots_of, spans_of, tag_spans }
import ./values { values_of }

// The first of "Gauge 1", "Gauge 2" and so on that isn't taken.
pub fn unused_name(stem: Str, taken: [Text]) -> Text {
  var number = 1
  while taken.has("{stem} {number}") { number += 1 }
  "{stem} {number}"
}

table size_of(style: Style) -> (Size, Size) {
  :gauge   => (12, 10)
  :trend   => (20, 10)
  :tank    => (8, 14)
  :readout => (12, 5)
}

// Each number takes a line and a half, under a heading.
pub fn faceplate_height(block: Block) -> Size {
  min(5 + (3 * block.parts.count(part => part.role is :number(_))).ceil_div(2), rows)
}

// A new widget in the screen's top left corner, which has yet to be given an address.
pub fn blank_widget(project: Project, take content: Content) -> Widget {
  (width, height) = match content {
    :meter(meter) => size_of(meter.style)
    :lamp(_) => (8, 4)
    :motor(motor) => (
      16,
      faceplate_height(project.block(motor.block_id) else panic("the block is in the project")),
    )
  }

  name = unused_name(content.label(), project.widgets().map(it => it.name))
  Widget {
    id: project.unused_id(),
    name,
    frame: Frame { x: 0, y: 0, width, height },
    address: 0,
    rate: :s1,
    content,
  }
}

// A readout, a lamp or a motor that's bound to the tag, and named after it.
pub fn widget_for(project: Project, tag: Tag) -> Widget {
  content: Content = match tag.tag_type {
    :number(format) => :meter(Meter { style: :readout, quantity: Quantity { format } })
    :bit(bit) => :lamp(Lamp { bit })
    :motor(motor) => :motor(motor)
  }

  Widget { ..blank_widget(project, content), name: tag.name, address: tag.address, tag_id: tag.id }
}

// The first place, in reading order, where a frame of this size covers nothing.
pub fn free_frame(screen: Screen, size: Frame) -> Frame? {
  for y in 0..=rows - size.height {
    for x in 0..=columns - size.width {
      frame = Frame { ..size, x, y }
      if not screen.widgets.any(widget => widget.frame.overlaps(frame)) { return frame }
    }
  }

  none
}

// An address at which all of the widget's words are allowed, and clear of values and tags. The
// search begins at the screen's newest widget, since neighbors in memory can share a request.
pub fn free_address(checked: Checked, screen: Screen, widget: Widget) -> Address? {
  spans = values_of(Widget { ..widget, address: 0 }, checked.project).map(it => it.span)
  from = screen.widgets.last()?.address else 0

  // A motor gets a gap for its whole block if there is one, and otherwise fits around what's there.
  free_words(checked, spans.map(it => it.end).max() else 1, from)
    else free_base(checked, spans, from)
}

pub fn free_words(checked: Checked, words: Size, from: Address) -> Address? {
  free_base(checked, [Span { start: 0, end: words }], from)
}

// The spans are counted from the base.
fn free_base(checked: Checked, spans: [Span], from: Address) -> Address? {
  taken = taken_words(checked, checked.project.controller.forbidden)
  for step in 0..word_count {
    base = (from + step) % word_count
    if spans.all(it => is_free(taken, it, base)) { return base }
  }

  none
}

// Whether each word is in one of the zones, or is a value's or a tag's.
fn taken_words(checked: Checked, zones: [Zone]) -> List<Bool> {
  claim every word, is_taken in result {
    is_taken or every bit: Bit { is_spare(checked, word, bit) }
  }

  words_in(
    zones.map(it => it.span()) + checked.values.map(it => it.span) + tag_spans(checked.project)
  )
}

// Whether a value or a tag has this bit of each word.
fn words_with_bit(checked: Checked, bit: Bit) -> List<Bool> {
  claim every word, is_taken in result { is_taken or is_spare(checked, word, bit) }

  slots = checked.values.map(it => it.slot())
    + checked.project.tags.flat_map(it => slots_of(it, checked.project))
  words_in(slots.filter(it => it.has_bit(bit)).map(it => it.span()))
}

fn words_in(spans: [Span]) -> List<Bool> {
  claim result.size == word_count
  claim every span in spans {
    every word in span.start..span.end { result[word] }
  }

  var taken = List.filled(word_count, false)
  for span in spans { taken[span.start..span.end].fill(true) }
  taken
}

fn is_free(taken: [Bool], span: Span, base: Address) -> Bool {
  base + span.end <= word_count and not taken[base + span.start..base + span.end].has(true)
}

// No alarm, widget or tag has this bit, hidden or not. A number has all the bits of its words.
spec fn is_spare(checked: Checked, word: Int, bit: Bit) -> Bool {
  no_value_has_it = every value in checked.values {
    if value.span.start <= word < value.span.end { value.kind is :bit(taken) and taken != bit }
  }

  no_value_has_it and every tag in checked.project.tags {
    match tag.tag_type {
      :number(format) => not (tag.address <= word < tag.address + format.words)
      :bit(taken) => tag.address != word or taken != bit
      :motor(motor) => if checked.project.block(motor.block_id) is some(block) {
        is_spare_in(block, word - tag.address, bit)
      }
    }
  }
}

spec fn is_spare_in(block: Block, offset: Int, bit: Bit) -> Bool {
  every part in block.parts {
    if part.offset <= offset < part.offset + words_of(part.role) {
      part.role is :state(taken) | :alarm(taken) and taken != bit
    }
  }
}

// Another bit of the newest alarm's word costs nothing to read, so that's tried first.
pub fn free_alarm_bit(checked: Checked) -> (Address, Bit)? {
  claim if result is some((address, bit)) { is_spare(checked, address, bit) }

  newest = checked.project.alarms.last() else return (try free_words(checked, 1, 0), 0)
  sharing = checked.values.filter(value => value.span.start == newest.address)
  word = Span { start: newest.address, end: newest.address + 1 }
  tags = checked.project.tags.filter(tag => spans_of(tag, checked.project).has(word))
  for bit in 0..=15 {
    if sharing.all(value => value.kind is :bit(taken) and taken != bit)
        and tags.all(tag => tag.tag_type is :bit(taken) and taken != bit) {
      return (newest.address, bit)
    }
  }

  (try free_words(checked, 1, newest.address), 0)
}

// A new part for a block. A lamp or an alarm joins the block's first word of bits if one is spare,
// and anything else gets the first offset that's free in the block and in its motors and tags.
pub fn new_part(checked: Checked, block: Block, role: Role) -> Part? {
  // Its bit means nothing else, in the block or in any of the block's motors and motor tags.
  claim if result is some(part) and part.role is :state(bit) | :alarm(bit) {
    drive = Motor { block_id: block.id }
    is_spare_in(block, part.offset, bit)
      and (every widget in checked.project.widgets() {
        if widget.content == :motor(drive) { is_spare(checked, widget.address + part.offset, bit) }
      })
      and every tag in checked.project.tags {
        if tag.tag_type == :motor(drive) { is_spare(checked, tag.address + part.offset, bit) }
      }
  }

  name = unused_name(role.label(), block.parts.map(it => it.name))
  part = Part { id: checked.project.unused_id(), name, offset: 0, role }
  if role is not :number(_) and spare_bit(checked, block) is some((offset, bit)) {
    return Part { ..part, offset, role: if role is :alarm(_) { :alarm(bit) } else { :state(bit) } }
  }

  Part { ..part, offset: try free_offset(checked, block, part_slot(part, 0).kind.words()) }
}

fn spare_bit(checked: Checked, block: Block) -> (Offset, Bit)? {
  offset = (try block.parts.first_where(part => part.role is not :number(_))).offset
  sharing =
    block.parts.map(it => part_slot(it, 0)).filter(it => it.span().start <= offset < it.span().end)
  bases = checked.project.motors_of(block.id).map(motor => motor.address)
    + checked.project.tags_of(block.id).map(tag => tag.address)
  for bit in 0..=15 {
    if sharing.any(slot => slot.has_bit(bit)) { continue }
    taken = words_with_bit(checked, bit)
    if not bases.any(base => taken[base + offset]) { return (offset, bit) }
  }

  none
}

fn free_offset(checked: Checked, block: Block, words: Size) -> Offset? {
  motors = checked.project.motors_of(block.id).map(motor => motor.address)
  for_motors = taken_words(checked, checked.project.controller.forbidden)

  // A tag that no motor uses may lie in a forbidden range.
  tags = checked.project.tags_of(block.id).map(tag => tag.address)
  for_tags = taken_words(checked, [])
  for offset in 0..=255 {
    part = Span { start: offset, end: offset + words }
    if not block.parts.any(it => part_slot(it, 0).span().overlaps(part))
        and motors.all(base => is_free(for_motors, part, base))
        and tags.all(base => is_free(for_tags, part, base)) {
      return offset
    }
  }

  none
}
