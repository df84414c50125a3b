// The game that's under way in this tab, as it's kept for a reload.
import json
import ../rules/attempt { Attempt }
import ../rules/course_text
import ../rules/pacer { Pacer }
import ../rules/saved_game { SavedGame }
import ./library
import ./place

const key = "hit-the-corner-game"

pub data Reloaded { attempt: Attempt, pacer: Pacer }

// Only the playing page comes back to a game, and a link only to a game of its own course.
pub fn load() -> Reloaded? {
  if place.current != :play { return none }
  saved = try json.try_decode<SavedGame>(try Storage.get(:session, key))
  attempt = try saved.attempt(library.bests)
  if place.linked_course is some(code) and attempt.stage != :custom(try course_text.read(code)) {
    return none
  }

  Reloaded { attempt, pacer: saved.pacer }
}

// If there's no room, the last save has to go too, or a reload would turn the game back to it. A
// slot can't remove its key, so this isn't one.
pub fn save(game: SavedGame?) {
  if game is some(under_way) and Storage.set(:session, key, json.encode(under_way)) { return }
  _ = Storage.set(:session, key, none)
}
