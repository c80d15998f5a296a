// Where a new widget goes, on the screen and in the controller's memory.
import ./checked { Checked }
import ./frame { Frame, columns, rows }
import ./memory { Address, Span, word_count }
import ./project { Bit, Block, Content, Project, Screen, Style, Widget }
import ./values { values_of }

// The first of "Gauge 1", "Gauge 2" and so on that isn't taken.
pub fn unused_name(stem: Str, taken: [Text]) -> Text {
  var number = 1
  while taken.has("{stem} {number}") { number += 1 }
  "{stem} {number}"
}

table size_of(style: Style) -> (Size, Size) {
  :gauge   => (12, 10)
  :trend   => (20, 10)
  :tank    => (8, 14)
  :readout => (12, 5)
}

// Each number takes a line and a half, under a heading.
pub fn faceplate_height(block: Block) -> Size {
  min(5 + (3 * block.parts.count(part => part.role is :number(_))).ceil_div(2), rows)
}

// A new widget in the screen's top left corner, which has yet to be given an address.
pub fn blank_widget(project: Project, take content: Content) -> Widget {
  (width, height) = match content {
    :meter(meter) => size_of(meter.style)
    :lamp(_) => (8, 4)
    :motor(motor) => (
      16,
      faceplate_height(project.block(motor.block_id) else panic("the block is in the project")),
    )
  }

  name = unused_name(content.label(), project.widgets().map(it => it.name))
  Widget {
    id: project.unused_id(),
    name,
    frame: Frame { x: 0, y: 0, width, height },
    address: 0,
    rate: :s1,
    content,
  }
}

// The first place, in reading order, where a frame of this size covers nothing.
pub fn free_frame(screen: Screen, size: Frame) -> Frame? {
  for y in 0..=rows - size.height {
    for x in 0..=columns - size.width {
      frame = Frame { ..size, x, y }
      if not screen.widgets.any(widget => widget.frame.overlaps(frame)) { return frame }
    }
  }

  none
}

// An address at which all of the widget's words are unused and allowed. The search begins at the
// screen's newest widget, since neighbors in memory can share a request.
pub fn free_address(checked: Checked, screen: Screen, widget: Widget) -> Address? {
  words =
    values_of(Widget { ..widget, address: 0 }, checked.project).map(it => it.span.end).max() else 1
  free_words(checked, words, screen.widgets.last()?.address else 0)
}

pub fn free_words(checked: Checked, words: Size, from: Address) -> Address? {
  for step in 0..word_count {
    start = (from + step) % word_count
    span = Span { start, end: start + words }
    if span.end > word_count or checked.project.controller.zone_in(span) is not none { continue }
    if not checked.values.any(value => value.span.overlaps(span)) { return start }
  }

  none
}

// Another bit of the newest alarm's word costs nothing to read, so that's tried first.
pub fn free_alarm_bit(checked: Checked) -> (Address, Bit)? {
  newest = checked.project.alarms.last() else return (try free_words(checked, 1, 0), 0)
  sharing = checked.values.filter(value => value.span.start == newest.address)
  for bit in 0..=15 {
    if sharing.all(value => value.kind is :bit(taken) and taken != bit) {
      return (newest.address, bit)
    }
  }

  (try free_words(checked, 1, newest.address), 0)
}
