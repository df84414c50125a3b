// How the badge moves. Everything that plays, replays, aims or searches goes through Flight.tick.
import ./badge { Badge, Push }
import ./desktop { AppWindow, Desktop, is_clear }
import ./geometry { Corner, Point, Rect, screen_height, screen_width }
import ./laws { can_leave, is_away_from, step_between, touches_two_walls, way_out }

// What the badge met on one tick.
pub type Contact = nothing | bounce | corner(Corner)

// A badge in motion, and the windows that are still open.
pub type Flight { pub readonly badge: Badge, pub readonly windows: List<AppWindow> }
  // The badge always has room for its next step, so nothing can ever hold it up.
  claim is_clear(@badge.sweep(), @windows)

// This is none if the badge has no room to set off.
pub fn Flight.start(desktop: Desktop) -> Flight? {
  claim (result is none) == not is_clear(desktop.start.sweep(), desktop.windows)
  claim if result is some(flight) {
    flight.badge == desktop.start and flight.windows == desktop.windows
  }

  if not is_clear(desktop.start.sweep(), desktop.windows) { return none }
  Flight { badge: desktop.start, windows: copy desktop.windows }
}

// The badge takes one step, then stretches by one notch if it's asked to and has room, and then
// bounces off whatever it's touching.
pub fn Flight.tick(edit self, push: Push) -> Contact {
  // It moves exactly one step across and one up or down, whatever the player does.
  claim @badge.x == old @badge.x + old @badge.heading.dx
  claim @badge.y == old @badge.y + old @badge.heading.dy

  // This adds that no heading is a step of any other size.
  claim (@badge.x - old @badge.x).abs() == 1 and (@badge.y - old @badge.y).abs() == 1

  // The rule for a stretch: the badge takes the notch that's asked for, even against a wall or on
  // the tick of a bounce. Only a shape that's out of range, in a wall or wedged is refused.
  spec wanted_shape = (old @badge).stepped().stretched(push)
  claim @badge.stretch
    == if wanted_shape is some(wanted) and can_leave(wanted, old @windows) {
      wanted.stretch
    } else {
      old @badge.stretch
    }

  // The next two don't go by `can_leave`, so they'd catch a slip there that refused too much.
  // With room to go straight on in the new shape, the badge does just that.
  claim if wanted_shape is some(wanted) {
    if is_clear(wanted.sweep(), old @windows) { @badge == wanted }
  }

  // Away from the windows, a notch is never lost if the new shape is on the screen.
  claim if wanted_shape is some(wanted) and is_away_from(old @windows, wanted) {
    if wanted.outline().is_on_screen() { @badge.stretch == wanted.stretch }
  }

  // It leaves in its new shape by the law of the mirror.
  claim (@badge.heading.dx, @badge.heading.dy)
    == way_out(@badge.facing(old @badge.heading), old @windows)

  // Away from the windows, only a side wall turns it across, and only the top or bottom up or down.
  claim if is_away_from(old @windows, @badge) {
    (outline, came) = (@badge.outline(), old @badge.heading)
    @badge.heading.dx == step_between(outline.left, screen_width - outline.right, came.dx)
      and @badge.heading.dy == step_between(outline.top, screen_height - outline.bottom, came.dy)
  }

  // It turns exactly when something is in its way, and that's when a contact is reported.
  claim (@badge.heading == old @badge.heading)
    == is_clear(@badge.facing(old @badge.heading).sweep(), old @windows)
  claim (result == :nothing) == (@badge.heading == old @badge.heading)

  // A corner counts exactly when it's touching two of the screen's walls on this same tick.
  claim (result is :corner(_)) == touches_two_walls(@badge.outline())
  claim if result is :corner(corner) {
    outline = @badge.outline()
    (outline.left == 0) == (corner is :top_left | :bottom_left)
      and (outline.top == 0) == (corner is :top_left | :top_right)
  }

  // It doesn't get into a pop-up by closing it. No window opens, and only a pop-up that was in its
  // way closes.
  claim is_clear(@badge.outline(), old @windows)
  claim every window in @windows { (old @windows).has(window) }
  claim every window in old @windows {
    @windows.has(window)
      == not (window.app == :pop_up
        and window.frame.overlaps(@badge.facing(old @badge.heading).sweep()))
  }

  moved = @badge.stepped()
  leaving = stretch_and_turn(moved, push, @windows)
  @badge = leaving
  if leaving.heading == moved.heading { return :nothing }

  bumped = leaving.facing(moved.heading).sweep()
  @windows.retain(window => window.app != :pop_up or not window.frame.overlaps(bumped))
  if corner_touched(leaving.outline()) is some(corner) { :corner(corner) } else { :bounce }
}

// The flight one tick later. This is how claims elsewhere name a tick.
pub fn Flight.after(self, push: Push) -> Flight {
  claim never panics
  claim terminates

  var next = copy self
  _ = next.tick(push)
  next
}

// The flight after one tick for each push of a run.
pub spec fn Flight.after_run(self, run: [Push]) -> Flight {
  last = run.last() else return self
  @after_run(run[..run.size - 1]).after(last)
}

// Where the badge starts, and then each place on a run at which it changes its heading.
pub spec fn Flight.turns_on(self, run: [Push]) -> [Point] {
  claim result.size >= 1

  if run.is_empty() { return [@badge.center()] }
  earlier = run[..run.size - 1]
  (before, badge) = (@after_run(earlier).badge, @after_run(run).badge)
  @turns_on(earlier) + if badge.heading == before.heading { [] } else { [badge.center()] }
}

// A stretch is refused if it would push into a wall, or wedge the badge with no way out.
fn stretch_and_turn(moved: Badge, push: Push, windows: [AppWindow]) -> Badge {
  if moved.stretched(push) is some(stretched) {
    turned = turn(stretched, windows)
    if is_clear(turned.sweep(), windows) { return turned }
  }

  turn(moved, windows)
}

// The badge bounces off one wall as light does off a mirror. Off two walls, or off the very tip of
// a window, it goes back the way that it came.
fn turn(badge: Badge, windows: [AppWindow]) -> Badge {
  if is_clear(badge.sweep(), windows) { return badge }

  heading = badge.heading
  hits_side = not is_clear(badge.outline().shifted(heading.dx, 0), windows)
  hits_level = not is_clear(badge.outline().shifted(0, heading.dy), windows)
  mirrored =
    badge.facing(if hits_side { heading.mirrored_across() } else { heading.mirrored_down() })

  if hits_side != hits_level and is_clear(mirrored.sweep(), windows) { return mirrored }
  badge.facing(heading.reversed())
}

fn corner_touched(outline: Rect) -> Corner? {
  for corner in Corner.all {
    if corner.gap_to(outline) == 0 { return corner }
  }

  none
}

// No square of the grid is ever under both the badge and a window, and none of the badge is ever
// off the screen.
pub proof fn never_in_a_wall(flight: Flight, x: Int, y: Int) {
  require flight.badge.outline().covers(x, y)
  claim 0 <= x < screen_width and 0 <= y < screen_height
  claim every window in flight.windows { not window.frame.covers(x, y) }
}
