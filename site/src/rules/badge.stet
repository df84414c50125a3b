// The badge by itself: where it is, which way it's going and what shape it has.
import ./geometry { Point, Rect, screen_height, screen_width }

// Half of the badge's width and half of its height always add up to twice this.
const half_side = 6
pub const max_stretch = 4

// 0 is a square, a positive stretch is wide and flat, and a negative one is tall and thin.
pub type Stretch = Int where -max_stretch <= it <= max_stretch

// What the player asks for on one tick.
pub table Push | change: Int {
  rest         | 0
  wider        | 1
  taller       | -1
}

// There are only four headings, so the badge can't stand still, speed up or leave the diagonals.
pub table Heading | dx: Int | dy: Int {
  down_right      | 1       | 1
  down_left       | -1      | 1
  up_left         | -1      | -1
  up_right        | 1       | -1
}

// The heading after a bounce off a wall at the side.
pub table Heading.mirrored_across(self) -> Heading {
  :down_right => :down_left
  :down_left  => :down_right
  :up_left    => :up_right
  :up_right   => :up_left
}

// The heading after a bounce off a wall above or below.
pub table Heading.mirrored_down(self) -> Heading {
  :down_right => :up_right
  :down_left  => :up_left
  :up_left    => :down_left
  :up_right   => :down_right
}

pub fn Heading.reversed(self) -> Heading { @mirrored_across().mirrored_down() }

claim every heading: Heading {
  heading.mirrored_across().dx == -heading.dx
    and heading.mirrored_across().dy == heading.dy
    and heading.mirrored_down().dx == heading.dx
    and heading.mirrored_down().dy == -heading.dy
}

pub type Column = Int where 0 <= it <= screen_width
pub type Row = Int where 0 <= it <= screen_height

// x and y are the badge's center, which stays put when it's stretched.
pub data Badge { x: Column, y: Row, heading: Heading, stretch: Stretch = 0 }

pub fn Badge.center(self) -> Point { Point { x: @x, y: @y } }

pub fn Badge.outline(self) -> Rect {
  // It's 12 by 12 as a square, and each notch trades two of height for two of width.
  claim result.width() == 12 + 2 * @stretch and result.height() == 12 - 2 * @stretch
  claim result.left + result.right == 2 * @x and result.top + result.bottom == 2 * @y

  half_width = half_side + @stretch
  half_height = half_side - @stretch
  Rect {
    left: @x - half_width,
    top: @y - half_height,
    right: @x + half_width,
    bottom: @y + half_height,
  }
}

// All the ground that the badge passes over on its next step.
pub fn Badge.sweep(self) -> Rect {
  // It's the outline and one more row and column, on the sides that the badge is heading for.
  claim result.width() == @outline().width() + 1 and result.height() == @outline().height() + 1
  claim result.left == @outline().left + min(@heading.dx, 0)
  claim result.top == @outline().top + min(@heading.dy, 0)

  here = @outline()
  there = here.shifted(@heading.dx, @heading.dy)
  Rect {
    left: min(here.left, there.left),
    top: min(here.top, there.top),
    right: max(here.right, there.right),
    bottom: max(here.bottom, there.bottom),
  }
}

pub fn Badge.facing(self, heading: Heading) -> Badge { Badge { ..self, heading } }

pub fn Badge.stepped(self) -> Badge {
  proved require @sweep().is_on_screen()

  Badge { ..self, x: @x + @heading.dx, y: @y + @heading.dy }
}

// This is none if the badge is already as wide, or as tall, as it goes.
pub fn Badge.stretched(self, push: Push) -> Badge? {
  claim match push {
    :rest => result == self
    :wider => result
      == if @stretch == 4 { none } else { some(Badge { ..self, stretch: @stretch + 1 }) }
    :taller => result
      == if @stretch == -4 { none } else { some(Badge { ..self, stretch: @stretch - 1 }) }
  }

  Badge { ..self, stretch: try Stretch.of(@stretch + push.change) }
}
