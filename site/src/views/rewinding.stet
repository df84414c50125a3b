// The two buttons that go back to a bounce, and forward again.
import icons { Icon }
import ../state/pause_button
import ../state/play

pub view Rewinding() {
  <div class="keys rewinding">
    <button
      class="key"
      disabled={not play.can_rewind}
      on.click={
        play.rewind()
        pass_focus(event.click_count, play.can_rewind)
      }
    >
      <Icon name={icons.rewind}/>"Rewind"
    </button>
    <button
      class="key"
      disabled={not play.can_forward}
      on.click={
        play.forward()
        pass_focus(event.click_count, play.can_forward)
      }
    >
      <Icon name={icons.fast_forward}/>"Forward"
    </button>
  </div>
}

// Space resumes after a click. A click that has no count came from a keyboard or a screen reader,
// which stays on the button for as long as that can be pressed again.
fn pass_focus(click_count: Int, is_still_enabled: Bool) {
  if play.phase == :paused and (click_count > 0 or not is_still_enabled) { pause_button.focus() }
}
