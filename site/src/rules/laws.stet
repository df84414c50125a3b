// What a wall does to the badge, in the words of README.md. Only claims use these, and they share
// nothing with the code in flight.stet that turns the badge, so one slip can't change both.
import ./badge { Badge }
import ./desktop { AppWindow, is_clear }
import ./geometry { Rect, screen_height, screen_width }

// Whether the badge could take a step by dx and dy without passing over a wall.
pub spec fn has_room(badge: Badge, dx: Int, dy: Int, windows: [AppWindow]) -> Bool {
  require -1 <= dx <= 1 and -1 <= dy <= 1

  outline = badge.outline()
  is_clear(
    Rect {
      left: outline.left + min(dx, 0),
      top: outline.top + min(dy, 0),
      right: outline.right + max(dx, 0),
      bottom: outline.bottom + max(dy, 0),
    },
    windows,
  )
}

// The dx and dy that the badge leaves by. It bounces off one wall as light does off a mirror. Off
// two walls or the very tip of a window, or if the mirror would send it into another, it goes back.
pub spec fn way_out(badge: Badge, windows: [AppWindow]) -> (Int, Int) {
  (dx, dy) = (badge.heading.dx, badge.heading.dy)
  if has_room(badge, dx, dy, windows) { return (dx, dy) }
  if not has_room(badge, dx, 0, windows) and has_room(badge, -dx, dy, windows) { return (-dx, dy) }
  if not has_room(badge, 0, dy, windows) and has_room(badge, dx, -dy, windows) { return (dx, -dy) }
  (-dx, -dy)
}

// Whether the badge is outside every wall, and isn't wedged: there's room on the way that it
// leaves.
pub spec fn can_leave(badge: Badge, windows: [AppWindow]) -> Bool {
  (dx, dy) = way_out(badge, windows)
  has_room(badge, dx, dy, windows)
}

// Whether no window is within a step of the badge, so that only the screen's walls can matter.
pub spec fn is_away_from(windows: [AppWindow], badge: Badge) -> Bool {
  outline = badge.outline()
  every window in windows {
    window.frame.right < outline.left
      or window.frame.left > outline.right
      or window.frame.bottom < outline.top
      or window.frame.top > outline.bottom
  }
}

// The next step between two walls that face each other, given the gap to each and the last step.
pub spec fn step_between(gap_before: Int, gap_after: Int, last_step: Int) -> Int {
  if gap_before == 0 { 1 } else if gap_after == 0 { -1 } else { last_step }
}

pub spec fn touches_two_walls(outline: Rect) -> Bool {
  (outline.left == 0 or outline.right == screen_width)
    and (outline.top == 0 or outline.bottom == screen_height)
}
