// A course is a desktop together with a run that solves it. Only this file can make one, so a
// desktop that hasn't been solved can't be listed, saved or shared as a course.
import ./badge { Push }
import ./desktop { Desktop }
import ./game { Game, replay }
import ./laws { touches_two_walls }

pub type Course { pub readonly desktop: Desktop, pub readonly solution: Game }
  claim replay(@desktop, @solution.run) == @solution
  claim touches_two_walls(@solution.flight.badge.outline())

// Replays the run, and gives a course only if its last tick is the one that hits a corner.
pub fn Course.solved_by(desktop: Desktop, run: [Push]) -> Course? {
  claim (result is not none)
    == (replay(desktop, run) is some(game) and game.is_won() and game.run == run)
  claim if result is some(course) {
    course.desktop == desktop and replay(desktop, run) == course.solution
  }

  solution = try replay(desktop, run)
  if not solution.is_won() or solution.run != run { return none }
  Course { desktop, solution }
}

// A recorded run is usually close to perfect, so par allows half as many bounces again, and two
// more.
pub fn Course.par(self) -> Int { @solution.bounces * 3 / 2 + 2 }

pub type Stars = Int where 1 <= it <= 3

pub fn Course.stars_for(self, bounces: Int) -> Stars {
  if bounces <= @par() { 3 } else if bounces <= 2 * @par() { 2 } else { 1 }
}
