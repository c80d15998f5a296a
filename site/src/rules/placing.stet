// A new widget: its size, and where it goes on the screen and in the controller's memory.
import ./checked { Checked }
import ./frame { Frame, columns, rows }
import ./memory { Address }
import ./naming { unused_name }
import ./project { Block, Content, Lamp, Meter, Project, Quantity, Screen, Style, Tag, Widget }
import ./vacancy { free_base, free_words }
import ./values { values_of }

table size_of(style: Style) -> (Size, Size) {
  :gauge   => (12, 10)
  :trend   => (20, 10)
  :tank    => (8, 14)
  :readout => (12, 5)
}

// Each number takes a line and a half, under a heading.
pub fn faceplate_height(block: Block) -> Size {
  min(5 + (3 * block.parts.count(part => part.role is :number(_))).ceil_div(2), rows)
}

// A new widget in the screen's top left corner, which has yet to be given an address.
pub fn blank_widget(project: Project, take content: Content) -> Widget {
  (width, height) = match content {
    :meter(meter) => size_of(meter.style)
    :lamp(_) => (8, 4)
    :motor(motor) => (
      16,
      faceplate_height(project.block(motor.block_id) else panic("the block is in the project")),
    )
  }

  name = unused_name(content.label(), project.widgets().map(it => it.name))
  Widget {
    id: project.unused_id(),
    name,
    frame: Frame { x: 0, y: 0, width, height },
    address: 0,
    rate: :s1,
    content,
  }
}

// A readout, a lamp or a motor that's bound to the tag, and named after it.
pub fn widget_for(project: Project, tag: Tag) -> Widget {
  content: Content = match tag.tag_type {
    :number(format) => :meter(Meter { style: :readout, quantity: Quantity { format } })
    :bit(bit) => :lamp(Lamp { bit })
    :motor(motor) => :motor(motor)
  }

  Widget { ..blank_widget(project, content), name: tag.name, address: tag.address, tag_id: tag.id }
}

// The first place, in reading order, where a frame of this size covers nothing.
pub fn free_frame(screen: Screen, size: Frame) -> Frame? {
  for y in 0..=rows - size.height {
    for x in 0..=columns - size.width {
      frame = Frame { ..size, x, y }
      if not screen.widgets.any(widget => widget.frame.overlaps(frame)) { return frame }
    }
  }

  none
}

// An address at which all of the widget's words are allowed, and clear of values and tags. The
// search begins at the screen's newest widget, since neighbors in memory can share a request.
pub fn free_address(checked: Checked, screen: Screen, widget: Widget) -> Address? {
  spans = values_of(Widget { ..widget, address: 0 }, checked.project).map(it => it.span)
  from = screen.widgets.last()?.address else 0

  // A motor gets a gap for its whole block if there is one, and otherwise fits around what's there.
  free_words(checked, spans.map(it => it.end).max() else 1, from)
    else free_base(checked, spans, from)
}
