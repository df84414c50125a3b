// A spark is what a bounce shows for a moment: its ripple, a pop-up that closed, or a near miss.
import ./desktop { AppWindow, is_open }
import ./dye { Dye }
import ./game { Game }
import ./geometry { Corner, Rect }

const widest_near_miss = 6

pub type Spark = ripple(Rect, Dye) | closed(AppWindow) | near_miss(corner: Corner, steps: Int)

// `game` has just bounced, and `before` is the windows that were open until then.
pub fn sparks_of(game: Game, before: [AppWindow]) -> List<Spark> {
  var sparks: List<Spark> = [:ripple(game.flight.badge.outline(), Dye.after(game.bounces))]
  for window in before {
    if not game.flight.windows.has(window) { sparks.push(:closed(window)) }
  }

  if near_miss(game) is some(miss) { sparks.push(miss) }
  sparks
}

// The badge has touched one of a corner's walls, and is still a few steps short of the other.
fn near_miss(game: Game) -> Spark? {
  badge = game.flight.badge
  outline = badge.outline()
  corner = try Corner.all.first_where(it => it.gap_to(outline) <= widest_near_miss)
  (dx, dy) = (corner.tuck(outline).left - outline.left, corner.tuck(outline).top - outline.top)
  is_closing = (dx == 0 and dy * badge.heading.dy > 0) or (dy == 0 and dx * badge.heading.dx > 0)
  if not is_closing or not is_open(corner, game.flight.windows) { return none }
  :near_miss(corner, corner.gap_to(outline))
}
