// Where a widget lies on a screen, in the cells of a grid.

pub const columns = 48
pub const rows = 26

const least_width = 4
const least_height = 3

pub data Frame { x: Size, y: Size, width: Size, height: Size }
  where least_width <= width
      and x + width <= columns
      and least_height <= height
      and y + height <= rows, "doesn't fit on the screen"

// Stops at the screen's edges.
pub fn Frame.moved(self, right: Int, down: Int) -> Frame {
  x = (@x + right).clamp(0, columns - @width)
  y = (@y + down).clamp(0, rows - @height)
  Frame { ..self, x, y }
}

// Moves the bottom right corner.
pub fn Frame.resized(self, right: Int, down: Int) -> Frame {
  width = (@width + right).clamp(least_width, columns - @x)
  height = (@height + down).clamp(least_height, rows - @y)
  Frame { ..self, width, height }
}

pub fn Frame.overlaps(self, other: Frame) -> Bool {
  @x < other.x + other.width
    and other.x < @x + @width
    and @y < other.y + other.height
    and other.y < @y + @height
}

const small = Frame { x: 2, y: 2, width: 8, height: 6 }

expect small.moved(-5, 100) == Frame { x: 0, y: 20, width: 8, height: 6 }
expect small.resized(100, -100) == Frame { x: 2, y: 2, width: 46, height: 3 }
expect small.overlaps(small.moved(7, 5)) and not small.overlaps(small.moved(8, 0))
