// How far the player has come. Only runs are saved, so every score and pattern comes from a replay.
import ./catalog { levels }
import ./course { Course }
import ./desktop { Desktop }
import ./run_text

// The best run on each screen, as text, under the screen's name.
pub type BestRuns = Map<Text, Text>

// A saved run that doesn't solve its screen counts for nothing.
fn best_on(desktop: Desktop, runs: BestRuns) -> Course? {
  text = try runs.get(desktop.name)
  Course.solved_by(desktop, try run_text.read(text))
}

// The player's best solution of each screen, in order.
pub fn bests(runs: BestRuns) -> List<Course?> { levels.map(level => best_on(level.desktop, runs)) }

pub fn record(edit runs: BestRuns, solved: Course) {
  if best_on(solved.desktop, runs) is some(best)
      and best.solution.bounces < solved.solution.bounces {
    return
  }

  runs[solved.desktop.name] = run_text.write(solved.solution.run)
}

pub fn is_unlocked(bests: [Course?], index: Size) -> Bool {
  index == 0 or bests[index - 1] is not none or bests[index] is not none
}

pub fn first_unsolved(bests: [Course?]) -> Int { bests.find_where(best => best is none) else 0 }

pub fn total_stars(bests: [Course?]) -> Int {
  var total = 0
  for i, best in bests {
    if best is some(solved) {
      total += levels[i].course().stars_for(solved.solution.bounces)
    }
  }

  total
}
