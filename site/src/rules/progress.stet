// How far the player has come. Only runs are saved, so every score and pattern comes from a replay.
import ./catalog { Level, LevelIndex, levels }
import ./course { Course, Stars, solves }
import ./desktop { Desktop }
import ./run_text { is_run_text, meaning }

// The best run on each screen, as text, under the screen's name. An assisted one has a mark in
// front, so that the run is never saved without it.
pub type BestRuns = Map<Text, Text>

const assisted_mark = "a"

fn unmarked(text: Str) -> Str { text.strip_prefix(assisted_mark) else text }

// The player's own solution of a screen.
pub data Finish { course: Course, is_assisted: Bool }

pub fn Finish.bounces(self) -> Int { @course.solution.bounces }

pub fn Finish.stars(self, level: Level) -> Stars {
  level.course().stars_for(@bounces(), @is_assisted)
}

// The best run is the one that ranks highest.
fn Finish.rank(self, level: Level) -> (Int, Int, Bool) {
  (@stars(level), -@bounces(), not @is_assisted)
}

// Stars count first, then bounces, and then being unassisted.
pub spec fn Finish.is_as_good_as(self, other: Finish, level: Level) -> Bool {
  if @stars(level) != other.stars(level) { return @stars(level) > other.stars(level) }
  if @bounces() != other.bounces() { return @bounces() < other.bounces() }
  other.is_assisted or not @is_assisted
}

// Whether a run that hits this desktop's corner has been saved.
pub spec fn is_solved(desktop: Desktop, runs: BestRuns) -> Bool {
  runs.get(desktop.name) is some(text)
    and is_run_text(unmarked(text))
    and solves(desktop, meaning(unmarked(text)))
}

// The first screen is open, and so is any whose corner, or the one before it, has been hit.
pub spec fn has_opened(index: Int, runs: BestRuns) -> Bool {
  require 0 <= index < levels.size

  index == 0 or is_solved(levels[index - 1].desktop, runs) or is_solved(levels[index].desktop, runs)
}

// Whether a screen that had a best run still has one that's as good.
pub spec fn is_no_worse(level: Level, before: BestRuns, after: BestRuns) -> Bool {
  best = best_on(level.desktop, before) else return true
  has_best_as_good_as(best, level, after)
}

pub spec fn has_best_as_good_as(finish: Finish, level: Level, runs: BestRuns) -> Bool {
  best_on(level.desktop, runs) is some(best) and best.is_as_good_as(finish, level)
}

pub spec fn stars_on(level: Level, runs: BestRuns) -> Int {
  if best_on(level.desktop, runs) is some(best) { best.stars(level) } else { 0 }
}

// A saved run that doesn't solve its screen counts for nothing.
fn best_on(desktop: Desktop, runs: BestRuns) -> Finish? {
  claim never panics
  claim terminates
  claim (result is not none) == is_solved(desktop, runs)
  claim if result is some(best) {
    best.course.desktop == desktop
      and runs.get(desktop.name) is some(text)
      and best.course.solution.run == meaning(unmarked(text))
      and best.is_assisted == not is_run_text(text)
  }

  text = try runs.get(desktop.name)
  course = try Course.solved_by(desktop, try run_text.read(unmarked(text)))
  Finish { course, is_assisted: text.starts_with(assisted_mark) }
}

// The player's best solution of each screen, in order.
pub fn bests(runs: BestRuns) -> List<Finish?> {
  claim never panics
  claim terminates
  claim result.size == levels.size
  claim every i, best in result { best == best_on(levels[i].desktop, runs) }

  levels.map(level => best_on(level.desktop, runs))
}

internal fn record(edit runs: BestRuns, level: Level, finish: Finish) {
  proved require finish.course.desktop == level.desktop

  // The saved run is this one, unless the one that was there is better.
  spec before = best_on(level.desktop, old runs)
  claim best_on(level.desktop, runs)
    == if before is some(best) and not finish.is_as_good_as(best, level) {
      before
    } else {
      some(finish)
    }

  claim is_solved(level.desktop, runs)
  claim every name: Text {
    name == level.desktop.name or runs.get(name) == (old runs).get(name)
  }

  // A screen's corner solves that screen and no other, so it opens just the next.
  claim every won in 0..levels.size {
    if level == levels[won] {
      every i in 0..levels.size {
        is_solved(levels[i].desktop, runs) == (i == won or is_solved(levels[i].desktop, old runs))
          and is_no_worse(levels[i], old runs, runs)
      }
    }
  }

  if best_on(level.desktop, runs) is some(best) and best.rank(level) > finish.rank(level) { return }

  text = run_text.write(finish.course.solution.run)
  runs[level.desktop.name] = if finish.is_assisted { assisted_mark + text } else { text }
}

// A screen that the player may play. Only the three functions below make one, and a screen can't be
// put on the page without one.
pub type Unlocked { pub readonly index: LevelIndex }

pub fn unlocked(bests: [Finish?], index: LevelIndex) -> Unlocked? {
  require bests.size == levels.size
  claim (result is not none)
    == (index == 0 or bests[index - 1] is not none or bests[index] is not none)
  claim if result is some(level) { level.index == index }

  if index > 0 and bests[index - 1] is none and bests[index] is none { return none }
  Unlocked { index }
}

// Where play goes on from. With all of them solved, that's the first again.
pub fn first_unsolved(bests: [Finish?]) -> Unlocked {
  require bests.size == levels.size
  claim if bests.any(best => best is none) {
    bests[result.index] is none
  } else {
    result.index == 0
  }

  claim every i in 0..result.index { bests[i] is not none }

  Unlocked { index: bests.find_where(best => best is none) else 0 }
}

// A corner that has just been hit opens the next screen, even if it couldn't be saved.
internal fn Unlocked.next(self, solved: Course) -> Unlocked? {
  proved require solved.desktop == levels[@index].desktop

  Unlocked { index: try LevelIndex.of(@index + 1) }
}

pub proof fn only_corners_unlock(runs: BestRuns, index: LevelIndex) {
  claim (unlocked(bests(runs), index) is not none) == has_opened(index, runs)
  claim has_opened(first_unsolved(bests(runs)).index, runs)
}

pub fn total_stars(bests: [Finish?]) -> Int {
  var total = 0
  for i, best in bests {
    if best is some(finish) { total += finish.stars(levels[i]) }
  }

  total
}
