// A course is a desktop together with a run that solves it. Only this file can make one, so a
// desktop that hasn't been solved can't be listed, saved or shared as a course.
import ./badge { Push }
import ./desktop { Desktop }
import ./game { Game, hits_corner, max_ticks, replay }
import ./laws { touches_two_walls }

pub type Course { pub readonly desktop: Desktop, pub readonly solution: Game }
  claim replay(@desktop, @solution.run) == @solution
  claim touches_two_walls(@solution.flight.badge.outline())
  claim solves(@desktop, @solution.run)

// Within the time allowed, the run hits a corner on its last tick and on no earlier one. This goes
// by the flight alone, and takes nothing from `replay` or from what a Game has recorded.
pub spec fn solves(desktop: Desktop, run: [Push]) -> Bool {
  run.size <= max_ticks
    and hits_corner(desktop, run)
    and every ticks in 0..run.size { not hits_corner(desktop, run[..ticks]) }
}

// Replays the run, and gives a course only if its last tick is the one that hits a corner.
pub fn Course.solved_by(desktop: Desktop, run: [Push]) -> Course? {
  claim never panics
  claim terminates
  claim (result is not none) == solves(desktop, run)
  claim if result is some(course) { course.desktop == desktop and course.solution.run == run }

  solution = try replay(desktop, run)
  if not solution.is_won() or solution.run != run { return none }
  Course { desktop, solution }
}

// No corner that a player hits is ever turned down.
pub proof fn every_win_is_a_course(game: Game) {
  claim (Course.solved_by(game.desktop, game.run) is not none) == game.is_won()
}

// The runs have to be the same too.
pub fn Course.equals_ignoring_name_and_order(self, other: Course) -> Bool {
  @desktop.equals_ignoring_name_and_order(other.desktop) and @solution.run == other.solution.run
}

// Whether the two would be one course under Screens.
pub fn Course.equals_ignoring_order(self, other: Course) -> Bool {
  @desktop.name == other.desktop.name and @equals_ignoring_name_and_order(other)
}

// A recorded run is usually close to perfect, so par allows half as many bounces again, and two
// more.
pub fn Course.par(self) -> Int {
  claim result == @solution.bounces + @solution.bounces / 2 + 2

  @solution.bounces * 3 / 2 + 2
}

pub type Stars = Int where 1 <= it <= 3

pub fn Course.stars_for(self, bounces: Int, is_assisted: Bool) -> Stars {
  claim (result == 3) == (bounces <= @par() and not is_assisted)
  claim (result == 1) == (bounces > 2 * @par())

  if bounces <= @par() and not is_assisted { 3 } else if bounces <= 2 * @par() { 2 } else { 1 }
}
