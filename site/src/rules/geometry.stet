// The screen is a grid, and everything on it is a rectangle whose edges lie on the grid's lines.
// x grows to the right and y grows downward.

pub const screen_width = 96
pub const screen_height = 60

pub data Point { x: Int, y: Int }
pub data Rect { left: Int, top: Int, right: Int, bottom: Int }

pub fn Rect.width(self) -> Int { @right - @left }
pub fn Rect.height(self) -> Int { @bottom - @top }

pub fn Rect.shifted(self, dx: Int, dy: Int) -> Rect {
  Rect { left: @left + dx, top: @top + dy, right: @right + dx, bottom: @bottom + dy }
}

// Rectangles that only touch don't overlap.
pub fn Rect.overlaps(self, other: Rect) -> Bool {
  @left < other.right and other.left < @right and @top < other.bottom and other.top < @bottom
}

pub fn Rect.is_on_screen(self) -> Bool {
  @left >= 0 and @top >= 0 and @right <= screen_width and @bottom <= screen_height
}

// Whether it covers the grid's square whose top left corner is at x, y.
pub fn Rect.covers(self, x: Int, y: Int) -> Bool { @left <= x < @right and @top <= y < @bottom }

pub table Corner | x: Int       | y: Int        | label: Str {
  top_left       | 0            | 0             | "Top left"
  top_right      | screen_width | 0             | "Top right"
  bottom_left    | 0            | screen_height | "Bottom left"
  bottom_right   | screen_width | screen_height | "Bottom right"
}

// How far a rectangle on the screen is from the two walls that meet at this corner, added together.
pub fn Corner.gap_to(self, rect: Rect) -> Int {
  across = if @x == 0 { rect.left } else { screen_width - rect.right }
  down = if @y == 0 { rect.top } else { screen_height - rect.bottom }
  across + down
}

// The same rectangle, moved right into this corner.
pub fn Corner.tuck(self, rect: Rect) -> Rect {
  rect.shifted(
    @x - (if @x == 0 { rect.left } else { rect.right }),
    @y - (if @y == 0 { rect.top } else { rect.bottom }),
  )
}
