// A game that's under way, in a form that a tab can save and come back to after a reload. Only its
// moves are saved, so the badge, the pop-ups, the path and the score all come from a replay.
import json { Json }
import ./attempt { Attempt }
import ./bookmark { Bookmark }
import ./catalog { LevelIndex, levels }
import ./desktop { is_fit_name }
import ./drafting
import ./game { replay }
import ./pacer { Pacer }
import ./progress { Finish }
import ./run_text
import ./stage { Stage }

pub type SavedStage = level(Int) | other(Bookmark)

// The pacer says how far past its tick the badge is drawn.
pub data SavedGame { stage: SavedStage, run: Text, is_assisted: Bool, pacer: Pacer }
SavedGame is Json { is_saved = true }

// A recorded run isn't saved, since its moves would come back as the player's own.
pub fn of(attempt: Attempt, pacer: Pacer) -> SavedGame? {
  claim (result is none) == (attempt.is_watching() or attempt.game.is_over())

  if attempt.is_watching() or attempt.game.is_over() { return none }
  stage: SavedStage = match attempt.stage {
    :level(level) => :level(level.index)
    else => :other(try bookmark.of(attempt.stage))
  }

  SavedGame {
    stage,
    run: run_text.write(attempt.game.run),
    is_assisted: attempt.is_assisted,
    pacer,
  }
}

// This is none if what was saved isn't a game that the player may go on with.
pub fn SavedGame.attempt(self, bests: [Finish?]) -> Attempt? {
  require bests.size == levels.size

  // Whatever was saved, the game is just what those moves make it from the start.
  claim if result is some(back) {
    back.game.run == run_text.meaning(@run)
      and replay(back.stage.desktop(), back.game.run) == back.game
  }

  // A reload never hands the player a corner, or a screen that they haven't opened.
  claim if result is some(back) { not back.game.is_over() }
  claim if result is some(back) and back.stage is :level(level) {
    progress.unlocked(bests, level.index) is not none
  }

  stage: Stage = match @stage {
    :level(index) => :level(try progress.unlocked(bests, try LevelIndex.of(index)))
    :other(marked) => try marked.stage()
  }

  Attempt.partway(stage, try run_text.read(@run), @is_assisted)
}

// Whether the page offers this: an open screen, a course, or a draft that Solve it accepts.
pub spec fn is_on_offer(stage: Stage, bests: [Finish?]) -> Bool {
  require bests.size == levels.size

  match stage {
    :level(level) => progress.unlocked(bests, level.index) is not none
    :custom(course) => is_fit_name(course.desktop.name)
    :trial(desktop) => drafting.problem(desktop) is none
  }
}

// The player's unfinished game comes back whole, with no aim and nothing to go forward to. It
// neither gains nor loses the mark of being assisted.
pub proof fn comes_back(left: Attempt, pacer: Pacer, bests: [Finish?]) {
  require bests.size == levels.size and is_on_offer(left.stage, bests)
  require not left.is_watching() and not left.game.is_over()
  claim of(left, pacer) is some(saved)
    and saved.pacer == pacer
    and saved.attempt(bests) is some(back)
    and back.stage == left.stage
    and back.game == left.game
    and back.is_assisted == left.is_assisted
    and back.notches == 0
    and not back.can_forward()
    and not back.is_watching()

  if left.stage is not :level(_) { bookmark.comes_back(left.stage) }
  run_text.reads_back(left.game.run)
}
