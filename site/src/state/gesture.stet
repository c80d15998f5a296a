// Dragging on the panel. Nothing in the project changes until the drop, so a drag is one step to
// undo, and one that's interrupted leaves no trace.
import page
import extra/sortable/dragging { Point }
import ../rules/frame { Frame, columns, rows }
import ../rules/placing { blank_widget }
import ../rules/project { Content, Widget }
import ./widgets
import ./workspace

pub type Grip = move(Widget) | resize(Widget) | add(Content)

var grip: Grip? = none
var pressed_at = Point { x: 0.0, y: 0.0 }

// Where the thing that's held would land. It's none while a new part is off the panel.
var landing: Frame? = none

live drag = dragging.drag<Grip>(
  on.lift: lift(value),
  on.follow: follow(),
  on.drop: drop(),
  on.cancel: let_go(),
)

pub live is_dragging = @grip is not none
pub live new_frame: Frame? = if @grip is some(:add(_)) { @landing } else { none }

pub fn frame_of(widget: Widget) -> Frame {
  match @grip {
    some(:move(held)) | some(:resize(held)) if held.id == widget.id => @landing else widget.frame
    else => widget.frame
  }
}

pub fn press(held: Grip, press_event: PointerEvent) {
  @pressed_at = Point { x: press_event.client_x, y: press_event.client_y }
  @drag.begin(held, press_event.handle, on_handle: held is :resize(_))
}

fn lift(held: Grip) {
  @grip = held
  follow()
}

fn follow() {
  held = @grip else return
  field = page.rect("#field") else return
  cell = field.width / F64(columns)
  right = cells(@drag.pointer.x - @pressed_at.x, cell)
  down = cells(@drag.pointer.y - @pressed_at.y, cell)
  @landing = match held {
    :move(widget) => widget.frame.moved(right, down)
    :resize(widget) => widget.frame.resized(right, down)
    :add(content) => centered(
      content,
      cells(@drag.pointer.x - field.x, cell),
      cells(@drag.pointer.y - field.y, cell),
    )
  }
}

fn cells(pixels: F64, cell: F64) -> Int { (pixels / cell).round().to_int_clamped(-1000, 1000) }

fn centered(content: Content, column: Int, row: Int) -> Frame? {
  if not (0 <= column <= columns and 0 <= row <= rows) { return none }
  frame = blank_widget(workspace.project, content).frame
  frame.moved(column - frame.width / 2, row - frame.height / 2)
}

fn drop() {
  if @grip is some(held) and @landing is some(frame) {
    match held {
      :move(widget) | :resize(widget) => widgets.change(widget.id, it => it.frame = frame)
      :add(content) => widgets.add(content, frame: frame)
    }
  }

  let_go()
}

pub fn cancel() {
  @drag.stop()
  let_go()
}

fn let_go() { (@grip, @landing) = (none, none) }
