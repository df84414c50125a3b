// How far the player has come. Only runs are saved, so every score and pattern comes from a replay.
import ./catalog { LevelIndex, levels }
import ./course { Course, solves }
import ./desktop { Desktop }
import ./run_text { is_run_text, meaning }

// The best run on each screen, as text, under the screen's name.
pub type BestRuns = Map<Text, Text>

// Whether a run that hits this desktop's corner has been saved.
pub spec fn is_solved(desktop: Desktop, runs: BestRuns) -> Bool {
  runs.get(desktop.name) is some(text) and is_run_text(text) and solves(desktop, meaning(text))
}

// The first screen is open, and so is any whose corner, or the one before it, has been hit.
pub spec fn has_opened(index: Int, runs: BestRuns) -> Bool {
  require 0 <= index < levels.size

  index == 0 or is_solved(levels[index - 1].desktop, runs) or is_solved(levels[index].desktop, runs)
}

// Whether a desktop that had a best run still has one, with no more bounces.
pub spec fn is_no_worse(desktop: Desktop, before: BestRuns, after: BestRuns) -> Bool {
  best = best_on(desktop, before) else return true
  best_on(desktop, after) is some(kept) and kept.solution.bounces <= best.solution.bounces
}

// Whether a desktop has a best run with at most this many bounces.
pub spec fn has_best_within(bounces: Int, desktop: Desktop, runs: BestRuns) -> Bool {
  best_on(desktop, runs) is some(best) and best.solution.bounces <= bounces
}

// A saved run that doesn't solve its screen counts for nothing.
fn best_on(desktop: Desktop, runs: BestRuns) -> Course? {
  claim never panics
  claim terminates
  claim (result is not none) == is_solved(desktop, runs)
  claim if result is some(best) {
    best.desktop == desktop
      and runs.get(desktop.name) is some(text)
      and best.solution.run == meaning(text)
  }

  text = try runs.get(desktop.name)
  Course.solved_by(desktop, try run_text.read(text))
}

// The player's best solution of each screen, in order.
pub fn bests(runs: BestRuns) -> List<Course?> {
  claim never panics
  claim terminates
  claim result.size == levels.size
  claim every i, best in result { (best is not none) == is_solved(levels[i].desktop, runs) }
  claim every i, best in result { best == best_on(levels[i].desktop, runs) }

  levels.map(level => best_on(level.desktop, runs))
}

internal fn record(edit runs: BestRuns, solved: Course) {
  // The saved run is this one, unless the one that was there had fewer bounces.
  spec before = best_on(solved.desktop, old runs)
  claim best_on(solved.desktop, runs)
    == if before is some(best) and best.solution.bounces < solved.solution.bounces {
      before
    } else {
      some(solved)
    }

  claim is_solved(solved.desktop, runs)
  claim every name: Text {
    name == solved.desktop.name or runs.get(name) == (old runs).get(name)
  }

  // A screen's corner solves that screen and no other, so it opens just the next.
  claim every won in 0..levels.size {
    if solved.desktop == levels[won].desktop {
      every i in 0..levels.size {
        is_solved(levels[i].desktop, runs) == (i == won or is_solved(levels[i].desktop, old runs))
          and is_no_worse(levels[i].desktop, old runs, runs)
      }
    }
  }

  if best_on(solved.desktop, runs) is some(best)
      and best.solution.bounces < solved.solution.bounces {
    return
  }

  runs[solved.desktop.name] = run_text.write(solved.solution.run)
}

// A screen that the player may play. Only the three functions below make one, and a screen can't be
// put on the page without one.
pub type Unlocked { pub readonly index: LevelIndex }

pub fn unlocked(bests: [Course?], index: LevelIndex) -> Unlocked? {
  require bests.size == levels.size
  claim (result is not none)
    == (index == 0 or bests[index - 1] is not none or bests[index] is not none)
  claim if result is some(level) { level.index == index }

  if index > 0 and bests[index - 1] is none and bests[index] is none { return none }
  Unlocked { index }
}

// Where play goes on from. With all of them solved, that's the first again.
pub fn first_unsolved(bests: [Course?]) -> Unlocked {
  require bests.size == levels.size
  claim if bests.any(best => best is none) {
    bests[result.index] is none
  } else {
    result.index == 0
  }

  claim every i in 0..result.index { bests[i] is not none }

  Unlocked { index: bests.find_where(best => best is none) else 0 }
}

// A corner that has just been hit opens the next screen, even if it couldn't be saved.
internal fn Unlocked.next(self, solved: Course) -> Unlocked? {
  proved require solved.desktop == levels[@index].desktop

  Unlocked { index: try LevelIndex.of(@index + 1) }
}

pub proof fn only_corners_unlock(runs: BestRuns, index: LevelIndex) {
  claim (unlocked(bests(runs), index) is not none) == has_opened(index, runs)
  claim has_opened(first_unsolved(bests(runs)).index, runs)
}

pub fn total_stars(bests: [Course?]) -> Int {
  var total = 0
  for i, best in bests {
    if best is some(solved) {
      total += levels[i].course().stars_for(solved.solution.bounces)
    }
  }

  total
}
