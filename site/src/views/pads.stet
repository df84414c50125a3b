// The two buttons that stretch the badge for a mouse or a finger, and the gauge between them.
import icons { Icon }
import ../rules/badge { Push, Stretch, max_stretch }
import ../state/play

pub view Pads() {
  <div class="pads">
    <Pad push={:taller}><Icon name={icons.move_vertical}/>"Tall"</Pad>
    <Gauge stretch={play.game.flight.badge.stretch} aim={play.aim}/>
    <Pad push={:wider}><Icon name={icons.move_horizontal}/>"Wide"</Pad>
  </div>
}

view Pad(push: Push, children: view()) {
  // The empty on.pointermove keeps hold of a pointer that slides off, so that its release is heard.
  // A click that has no count came from a keyboard or a screen reader, and is one tap.
  <button
    class="key pad"
    disabled={play.is_watching or play.phase == :over}
    class.down={play.controls.held() == push}
    on.pointerdown={if event.button == 0 { play.press("pointer {event.id}", push) }}
    on.pointermove={}
    on.pointerup={play.release("pointer {event.id}")}
    on.pointercancel={play.release("pointer {event.id}")}
    on.contextmenu.prevent={}
    on.click={if event.click_count == 0 { play.tap(push) }}
  >
    children()
  </button>
}

// Each notch is drawn in the shape that it gives the badge, and an aim has a ring round it.
view Gauge(stretch: Stretch, aim: Stretch) {
  live aiming = if aim == stretch { "" } else { ", aiming for shape {aim + max_stretch + 1}" }

  <div
    class="gauge"
    role="img"
    aria-label="Shape {stretch + max_stretch + 1} of {2 * max_stretch + 1}, from tall to wide{@aiming}"
  >
    for notch in -max_stretch..=max_stretch {
      <span
        class.current={notch == stretch}
        class.aimed={notch == aim and aim != stretch}
        style.width="{(6 + notch) * 2}px"
        style.height="{(6 - notch) * 2}px"
      ></span>
    }
  </div>
}
