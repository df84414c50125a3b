// The keys that stretch the badge. They go by their place on the keyboard, so that WASD works with
// any layout.
import ../rules/badge { Push }
import ./pause_button
import ./place
import ./play

table push_for(code: Str) -> Push? {
  "ArrowLeft" or "ArrowRight" or "KeyA" or "KeyD" => :wider
  "ArrowUp" or "ArrowDown" or "KeyW" or "KeyS" => :taller
  else                                         => none
}

// Returns whether the key was one of these.
pub fn key_down(event: KeyEvent) -> Bool {
  if place.current != :play or event.ctrl or event.alt or event.meta { return false }
  push = push_for(event.code) else return false
  event.prevent_default()

  // A key that's still down from the last game doesn't start the next one.
  if event.repeat { return true }
  play.press(event.code, push)
  pause_button.focus()
  true
}

pub fn key_up(event: KeyEvent) { play.release(event.code) }
