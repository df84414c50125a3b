// The screen is a grid, and everything on it is a rectangle whose edges lie on the grid's lines.
// x grows to the right and y grows downward.

pub const screen_width = 96
pub const screen_height = 60

pub data Point { x: Int, y: Int }
pub data Rect { left: Int, top: Int, right: Int, bottom: Int }

pub fn Rect.width(self) -> Int { @right - @left }
pub fn Rect.height(self) -> Int { @bottom - @top }

pub fn Rect.shifted(self, dx: Int, dy: Int) -> Rect {
  claim result.left - @left == dx and result.right - @right == dx
  claim result.top - @top == dy and result.bottom - @bottom == dy

  Rect { left: @left + dx, top: @top + dy, right: @right + dx, bottom: @bottom + dy }
}

// Rectangles that only touch don't overlap.
pub fn Rect.overlaps(self, other: Rect) -> Bool {
  @left < other.right and other.left < @right and @top < other.bottom and other.top < @bottom
}

pub fn Rect.is_on_screen(self) -> Bool {
  @left >= 0 and @top >= 0 and @right <= screen_width and @bottom <= screen_height
}

// Whether it covers the grid's square whose top left corner is at x, y.
pub fn Rect.covers(self, x: Int, y: Int) -> Bool { @left <= x < @right and @top <= y < @bottom }

// The claims about walls are written with `overlaps` and `is_on_screen`, so this says what those
// two mean, square by square.
pub proof fn walls_are_squares(a: Rect, b: Rect) {
  require a.left < a.right and a.top < a.bottom and b.left < b.right and b.top < b.bottom
  claim a.overlaps(b) == any square: Point {
    a.covers(square.x, square.y) and b.covers(square.x, square.y)
  }

  claim a.is_on_screen() == every square: Point {
    if a.covers(square.x, square.y) {
      0 <= square.x < screen_width and 0 <= square.y < screen_height
    }
  }

  shared = Point { x: max(a.left, b.left), y: max(a.top, b.top) }
  first = Point { x: a.left, y: a.top }
  last = Point { x: a.right - 1, y: a.bottom - 1 }
  prove if a.overlaps(b) {
    a.covers(shared.x, shared.y) and b.covers(shared.x, shared.y)
  }

  prove a.covers(first.x, first.y) and a.covers(last.x, last.y)
}

pub table Corner | x: Int       | y: Int        | label: Str {
  top_left       | 0            | 0             | "Top left"
  top_right      | screen_width | 0             | "Top right"
  bottom_left    | 0            | screen_height | "Bottom left"
  bottom_right   | screen_width | screen_height | "Bottom right"
}

// How far a rectangle on the screen is from the two walls that meet at this corner, added together.
pub fn Corner.gap_to(self, rect: Rect) -> Int {
  across = if @x == 0 { rect.left } else { screen_width - rect.right }
  down = if @y == 0 { rect.top } else { screen_height - rect.bottom }
  across + down
}

// The same rectangle, moved right into this corner.
pub fn Corner.tuck(self, rect: Rect) -> Rect {
  rect.shifted(
    @x - (if @x == 0 { rect.left } else { rect.right }),
    @y - (if @y == 0 { rect.top } else { rect.bottom }),
  )
}
