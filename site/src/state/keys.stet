// The keys that stretch the badge. They go by their place on the keyboard, so that WASD works with
// any layout.
import ../rules/badge { Push }
import ./place
import ./play

table push_for(code: Str) -> Push? {
  "ArrowLeft" or "ArrowRight" or "KeyA" or "KeyD" => :wider
  "ArrowUp" or "ArrowDown" or "KeyW" or "KeyS" => :taller
  else                                         => none
}

// Returns whether the key was one of these.
pub fn key_down(event: KeyEvent) -> Bool {
  if place.current != :play or event.ctrl or event.alt or event.meta { return false }
  push = push_for(event.code) else return false
  event.prevent_default()

  // A key that's still down from the last game doesn't start the next one.
  if event.repeat { return true }
  play.press(event.code, push)

  // Space then pauses, whichever button was clicked last.
  Window.focus("go")
  true
}

// A browser goes on clicking the focused button while Enter is held. Once the game has stopped,
// that would make many Rewinds or notches of one press, or go on to whichever button gets the focus
// next.
pub fn ignore_held_enter(event: KeyEvent) {
  is_stopped = place.current == :play and play.phase is :paused | :over
  if is_stopped and event.key == "Enter" and event.repeat { event.prevent_default() }
}

pub fn key_up(event: KeyEvent) { play.release(event.code) }
