// A game that's under way, in a form that a tab can save and come back to after a reload. Only its
// moves are saved, so the badge, the pop-ups, the path and the score all come from a replay.
import json { Json }
import ./attempt { Attempt }
import ./bookmark { Bookmark }
import ./catalog { LevelIndex }
import ./pacer { Pacer }
import ./progress { Finish }
import ./run_text
import ./stage { Stage }

pub type SavedStage = level(Int) | other(Bookmark)

// The pacer says how far past its tick the badge is drawn.
pub data SavedGame { stage: SavedStage, run: Text, is_assisted: Bool, pacer: Pacer }
SavedGame is Json { is_saved = true }

// A recorded run isn't saved, since its moves would come back as the player's own.
pub fn of(attempt: Attempt, pacer: Pacer) -> SavedGame? {
  if attempt.is_watching() or attempt.game.is_over() { return none }
  stage: SavedStage = match attempt.stage {
    :level(level) => :level(level.index)
    else => :other(try bookmark.of(attempt.stage))
  }

  SavedGame {
    stage,
    run: run_text.write(attempt.game.run),
    is_assisted: attempt.is_assisted,
    pacer,
  }
}

// This is none if what was saved isn't a game that the player may go on with.
pub fn SavedGame.attempt(self, bests: [Finish?]) -> Attempt? {
  stage: Stage = match @stage {
    :level(index) => :level(try progress.unlocked(bests, try LevelIndex.of(index)))
    :other(marked) => try marked.stage()
  }

  Attempt.partway(stage, try run_text.read(@run), @is_assisted)
}
