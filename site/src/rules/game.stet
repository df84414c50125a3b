// One attempt at a desktop, which records itself as it goes.
import ./badge { Push }
import ./desktop { Desktop }
import ./flight { Contact, Flight }
import ./geometry { Corner, Point }
import ./laws { touches_two_walls }

pub const ticks_per_second = 20

// After ten minutes the screen goes to sleep. That bounds what has to be drawn, saved and replayed.
pub const max_ticks = 10 * 60 * ticks_per_second

pub type Game {
  pub readonly flight: Flight,
  // What the player asked for on each tick so far.
  pub readonly run: List<Push> = [],
  // Where the badge started, and then where it was at each contact.
  pub readonly turns: List<Point>,
  pub readonly bounces: Size = 0,
  pub readonly corner: Corner? = none,
}
  claim @run.size <= max_ticks and @turns.size >= 1
  claim if @corner is not none { touches_two_walls(@flight.badge.outline()) }

// This is none if the badge has no room to set off.
pub fn Game.start(desktop: Desktop) -> Game? {
  Game { flight: try Flight.start(desktop), turns: [desktop.start.center()] }
}

pub fn Game.is_won(self) -> Bool { @corner is not none }
pub fn Game.is_over(self) -> Bool { @is_won() or @run.size == max_ticks }

pub fn Game.tick(edit self, push: Push) -> Contact {
  claim if old @is_over() { identical(self, old self) and result == :nothing }
  claim if not old @is_over() {
    @run == old @run + [push] and @is_won() == touches_two_walls(@flight.badge.outline())
  }

  // Each contact adds its place to the path, and nothing is ever taken from the path.
  claim if result == :nothing { @turns == old @turns }
  claim if result != :nothing { @turns == old @turns + [@flight.badge.center()] }
  claim @bounces == old @bounces + (if result == :bounce { 1 } else { 0 })

  if @is_over() { return :nothing }

  @run.push(push)
  contact = @flight.tick(push)
  if contact != :nothing { @turns.push(@flight.badge.center()) }
  match contact {
    :nothing => {}
    :bounce => @bounces += 1
    :corner(corner) => @corner = corner
  }

  contact
}

// Plays a run from the start, until it runs out or the game is over.
pub fn replay(desktop: Desktop, run: [Push]) -> Game? {
  var game = try Game.start(desktop)
  for push in run { _ = game.tick(push) }
  game
}
