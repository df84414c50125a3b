// Coming back after a reload. Each tab keeps two saves of its own: the game that's under way, and a
// bookmark of its trial or course, for when no game comes back.
import json { Json }
import storage
import ../rules/attempt { Attempt }
import ../rules/bookmark { Bookmark }
import ../rules/course_text
import ../rules/pacer { Pacer }
import ../rules/progress
import ../rules/saved_game { SavedGame }
import ../rules/stage { Stage }
import ./library
import ./place
import ./play { Phase }

const game_key = "hit-the-corner-game"
const bookmark_key = "hit-the-corner-playing"

fn load_game() -> SavedGame? {
  json.try_decode<SavedGame>(try Storage.get(:session, game_key))
}

// This only reads. It's a slot because saved/ has it as one, and so guards its key and its type.
live last_bookmark =
  storage.slot<Bookmark?>(bookmark_key, none, area: :session, shows_notice: false)

pub data Opening { attempt: Attempt, phase: Phase, pacer: Pacer = Pacer() }

// What the page opens with.
pub var opening = find_opening()

// Only the playing page comes back to anything, and a link only to a game of its own course. If
// there's none, sharing.follow_link then opens that course at its start.
fn find_opening() -> Opening {
  if place.current == :play {
    if load_game() is some(saved)
        and saved.attempt(library.bests) is some(attempt)
        and suits_address(attempt.stage) {
      return Opening { attempt, phase: :paused, pacer: saved.pacer }
    }

    if place.linked_course is none and @last_bookmark.value?.stage() is some(stage) {
      return Opening { attempt: Attempt(stage), phase: :ready }
    }
  }

  Opening { attempt: Attempt(:level(progress.first_unsolved(library.bests))), phase: :ready }
}

fn suits_address(stage: Stage) -> Bool {
  code = place.linked_course else return true
  course_text.read(code) is some(linked) and stage.is_exactly(linked)
}

// A bookmark that the page didn't come back to is out of date.
var marked = if @opening.attempt.stage is :level(_) { none } else { @last_bookmark.value }

pub fn mark(stage: Stage) { @marked = bookmark.of(stage) }
pub fn unmark() { @marked = none }

// A running game is saved on each tick, and not on each frame.
live pacer = if play.phase == :running { Pacer() } else { play.pacer }
live game = if play.is_under_way { saved_game.of(play.attempt, @pacer) } else { none }

// A phone may throw the tab away with no warning, so saving can't wait for the page to be left.
// These two also run as the page opens, which drops any save that it didn't come back to.
task save_game {
  restart on @game

  save(game_key, @game)
}

task save_bookmark {
  restart on @marked

  save(bookmark_key, @marked)
}

// Back and Forward can bring this page back as it was left, after another copy of it has been
// loaded in this tab and has saved over both.
task save_on_return {
  loop {
    await Window.wait_for(["pageshow"])
    save(game_key, @game)
    save(bookmark_key, @marked)
  }
}

// If there's no room, an older save has to go too, or a reload would go back to it.
fn save<T: Json>(key: Str, value: T?) {
  text = value.map(it => json.encode(it))
  if not Storage.set(:session, key, text) and Storage.get(:session, key) != text {
    _ = Storage.set(:session, key, none)
  }
}
