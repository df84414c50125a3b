// One game on a desktop, which records itself as it goes.
import ./badge { Push }
import ./desktop { Desktop, is_in }
import ./flight { Contact, Flight }
import ./geometry { Corner, Point }
import ./laws { touches_two_walls }

pub const ticks_per_second = 20

// After ten minutes the screen goes to sleep. That bounds what has to be drawn, saved and replayed.
pub const max_ticks = 10 * 60 * ticks_per_second

pub type Game {
  pub readonly desktop: Desktop,
  pub readonly flight: Flight,
  // What the player asked for on each tick so far.
  pub readonly run: List<Push> = [],
  // Where the badge started, and then where it was at each contact.
  pub readonly turns: List<Point>,
  pub readonly bounces: Size = 0,
  pub readonly corner: Corner? = none,
}
  claim @run.size <= max_ticks and @turns.size >= 1
  // The badge is just where the run has brought it, from the desktop's start.
  claim Flight.start(@desktop) is some(start) and @flight == start.after_run(@run)
  // The path has every turn of that run, and each but a corner is a bounce.
  claim Flight.start(@desktop) is some(start) and @turns == start.turns_on(@run)
  claim @bounces == @turns.size - (if @corner is none { 1 } else { 2 })
  // The game is won by the first corner, and goes no further.
  claim (@corner is not none) == hits_corner(@desktop, @run)
  claim every ticks in 0..@run.size { not hits_corner(@desktop, @run[..ticks]) }
  claim if @corner is some(corner) { is_in(corner, @flight.badge, @flight.windows) }

// Whether the badge is touching two of the screen's walls on the last tick of this run.
pub spec fn hits_corner(desktop: Desktop, run: [Push]) -> Bool {
  start = Flight.start(desktop) else return false
  run.size > 0 and touches_two_walls(start.after_run(run).badge.outline())
}

// This is none if the badge has no room to set off.
pub fn Game.start(desktop: Desktop) -> Game? {
  claim (result is none) == (Flight.start(desktop) is none)
  claim if result is some(game) {
    game.desktop == desktop and game.run.is_empty() and game.bounces == 0
  }

  Game { desktop: copy desktop, flight: try Flight.start(desktop), turns: [desktop.start.center()] }
}

pub fn Game.is_won(self) -> Bool { @corner is not none }
pub fn Game.is_over(self) -> Bool { @is_won() or @run.size == max_ticks }
pub fn Game.ticks_left(self) -> Size { max_ticks - @run.size }

pub fn Game.tick(edit self, push: Push) -> Contact {
  claim if old @is_over() { identical(self, old self) and result == :nothing }
  claim if not old @is_over() {
    @run == old @run + [push] and @is_won() == touches_two_walls(@flight.badge.outline())
  }

  // Until then it's exactly one tick of the flight, with the push that was asked for.
  claim @desktop == old @desktop
  claim if not old @is_over() { @flight == (old @flight).after(push) }
  claim if not old @is_over() {
    (before, badge) = (old @flight.badge, @flight.badge)
    (badge.x - before.x).abs() == 1
      and (badge.y - before.y).abs() == 1
      and (badge.stretch == before.stretch or badge.stretch == before.stretch + push.change)
  }

  // A contact is reported exactly when the badge turns, and the corner that it names is kept.
  claim (result == :nothing) == (@flight.badge.heading == old @flight.badge.heading)
  claim if not old @is_over() {
    @corner == if result is :corner(corner) { some(corner) } else { none }
  }

  // Each contact adds its place to the path, and nothing is ever taken from the path.
  claim if result == :nothing { @turns == old @turns }
  claim if result != :nothing { @turns == old @turns + [@flight.badge.center()] }
  claim @bounces == old @bounces + (if result == :bounce { 1 } else { 0 })

  if @is_over() { return :nothing }

  @run.push(push)
  contact = @flight.tick(push)
  if contact != :nothing { @turns.push(@flight.badge.center()) }
  match contact {
    :nothing => {}
    :bounce => @bounces += 1
    :corner(corner) => @corner = corner
  }

  contact
}

// The game as it was after this many ticks. It's played again from the start, so nothing that came
// later can show in it.
pub fn Game.as_of(self, ticks: Int) -> Game {
  proved require 0 <= ticks <= @run.size
  claim never panics
  claim terminates
  claim result.desktop == @desktop and result.run == @run[..ticks]
  claim replay(@desktop, result.run) == result
  claim if ticks == @run.size { result == self } else { not result.is_over() }

  replay(@desktop, @run[..ticks]) else panic("this game did start")
}

// Whether the badge turns on this tick of the run. The first tick is 1.
pub spec fn Game.turns_at(self, tick: Int) -> Bool {
  start = Flight.start(@desktop) else return false
  1 <= tick <= @run.size
    and start.after_run(@run[..tick]).badge.heading
      != start.after_run(@run[..tick - 1]).badge.heading
}

// The tick of the latest bounce before the present tick, or 0 if there's none.
pub fn Game.previous_bounce(self) -> Int {
  proved require not @run.is_empty()
  claim never panics
  claim terminates
  claim 0 <= result < @run.size and (result == 0 or @turns_at(result))
  claim every tick in result + 1..@run.size { not @turns_at(tick) }

  var flight = Flight.start(@desktop) else panic("this game did start"), latest = 0
  for tick in 1..@run.size {
    invariant Flight.start(@desktop) is some(start) and flight == start.after_run(@run[..tick - 1])
    invariant 0 <= latest < tick and (latest == 0 or @turns_at(latest))
    invariant every later in latest + 1..tick { not @turns_at(later) }

    if flight.tick(@run[tick - 1]) != :nothing { latest = tick }
  }

  latest
}

// Plays a run from the start, until it runs out or the game is over.
pub fn replay(desktop: Desktop, run: [Push]) -> Game? {
  claim never panics
  claim terminates
  claim (result is none) == (Flight.start(desktop) is none)
  claim if result is some(game) {
    game.desktop == desktop and game.run.is_prefix_of(run) and (game.run == run or game.is_over())
  }

  var game = try Game.start(desktop)
  for push in run { _ = game.tick(push) }
  game
}
