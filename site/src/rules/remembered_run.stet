// The one solving run that the editor remembers, whether or not it's kept as a course.
import json { Json }
import ./attempt { Attempt }
import ./badge { Push }
import ./course { Course, solves }
import ./desktop { Desktop, is_clear }
import ./flight { Flight }
import ./game { hits_corner }
import ./geometry { Rect }
import ./run_text

part proofs/remembered_run

pub data SavedRun { desktop: Desktop, run: Text }
SavedRun is Json

// A saved run that doesn't solve its desktop counts for nothing.
pub fn read(saved: SavedRun?) -> Course? {
  SavedRun { desktop, run } = try saved
  Course.solved_by(desktop, try run_text.read(run))
}

// The run to remember once this corner has been hit.
pub fn after_corner(remembered: Course?, corner: Course) -> Course {
  if remembered is some(earlier)
      and earlier.desktop.equals_ignoring_name_and_order(corner.desktop)
      and earlier.solution.bounces <= corner.solution.bounces {
    earlier
  } else {
    corner
  }
}

pub fn record(edit saved: SavedRun?, attempt: Attempt) {
  // Only the player's corner in a trial counts. It takes the place of the run that was there,
  // unless that's on the same desktop and has no more bounces.
  claim if attempt.stage is :trial(desktop)
      and attempt.game.is_won()
      and not attempt.is_watching() {
    if read(old saved) is some(earlier)
        and earlier.desktop.equals_ignoring_name_and_order(desktop)
        and earlier.solution.bounces <= attempt.game.bounces {
      read(saved) == earlier
    } else {
      read(saved) is some(now) and now.desktop == desktop and now.solution.run == attempt.game.run
    }
  } else {
    saved == old saved
  }

  // A run is never just forgotten, and never gives way to a worse one on the same desktop.
  claim if read(old saved) is some(earlier) {
    read(saved) is some(now)
      and (not earlier.desktop.equals_ignoring_name_and_order(now.desktop)
        or now.solution.bounces <= earlier.solution.bounces)
  }

  if attempt.stage is not :trial(_) { return }
  best = after_corner(read(saved), attempt.solved() else return)
  saved = SavedRun { desktop: best.desktop, run: run_text.write(best.solution.run) }
}

// The draft as a course, under its own name, if it's the desktop that the remembered run solved.
pub fn course_for(draft: Desktop, remembered: Course?) -> Course? {
  claim (result is not none)
    == (remembered is some(solved) and solved.desktop.equals_ignoring_name_and_order(draft))
  claim if result is some(course) {
    course.desktop == draft
      and solves(draft, course.solution.run)
      and course.solution.run == remembered?.solution.run
  }

  solved = try remembered
  if not solved.desktop.equals_ignoring_name_and_order(draft) { return none }
  proof solves_the_same(solved.desktop, draft, solved.solution.run)
  Course.solved_by(draft, solved.solution.run)
}
