// The editor's screen, on which windows and the badge are dragged, or moved with the arrow keys.
import ../rules/desktop { Desktop }
import ../rules/drafting { Piece }
import ../rules/flight { Flight }
import ../rules/geometry { Point, Rect, screen_width }
import ../state/draft
import ./guide { Guide }
import ./screen { Logo, Scenery, Screen }

type Grip = body(Piece) | handle(Int)

// The draft doesn't change until the pointer is let go, so an interrupted drag leaves no trace.
data Drag {
  grip: Grip,
  pointer: Int,
  from_x: F64,
  from_y: F64,
  revision: Int,
  offset: Point = Point { x: 0, y: 0 },
}

fn apply(edit desktop: Desktop, grip: Grip, offset: Point) {
  match grip {
    :body(piece) => drafting.move(edit desktop, piece, offset.x, offset.y)
    :handle(index) => drafting.resize(edit desktop, index, offset.x, offset.y)
  }
}

fn Drag.outcome(self, take desktop: Desktop) -> Desktop {
  apply(edit desktop, @grip, @offset)
  desktop
}

pub view DrawingBoard() {
  var grabbed: Drag? = none

  // A drag ends as soon as a key, or another tab, changes the draft.
  live drag = if @grabbed?.revision == draft.revision { @grabbed } else { none }
  live shown = @drag?.outcome(draft.desktop) else draft.desktop

  fn grab(grip: Grip, event: PointerEvent) {
    if event.button != 0 or @drag is not none { return }
    @grabbed = Drag {
      grip,
      pointer: event.id,
      from_x: event.client_x,
      from_y: event.client_y,
      revision: draft.revision,
    }

    if grip is :body(piece) { draft.select(piece) }
  }

  fn follow(event: PointerEvent) {
    if edit @grabbed is some(drag) and drag.pointer == event.id {
      drag.offset = Point {
        x: to_steps(event.client_x - drag.from_x, event.width),
        y: to_steps(event.client_y - drag.from_y, event.width),
      }
    }
  }

  fn let_go(event: PointerEvent) {
    finished = @drag else return
    if finished.pointer != event.id { return }
    @grabbed = none
    draft.change(it => apply(edit it, finished.grip, finished.offset))
  }

  <Screen
    role="group"
    aria-label="The desktop that you're making"
    on.pointerdown={if event.target_is_self { draft.select(none) }}
    on.pointermove={follow(event)}
    on.pointerup={let_go(event)}
    on.pointercancel={@grabbed = none}
    on.keydown.escape={@grabbed = none}
    on.keydown={nudge(event)}
    style.touch-action="none"
  >
    <g class="picture">
      <Scenery windows={@shown.windows}/>
      if Flight.start(@shown) is some(flight) { <Guide flight={flight}/> }
      <Logo badge={@shown.start} dye={:cyan}/>
    </g>
    // The focus stays with its window, and passes to the screen when that's closed.
    for i, window in @shown.windows key draft.window_ids[i] {
      <Outline
        piece={:window(i)}
        rect={window.frame}
        label="{window.app.title}, window {i + 1}"
        on.pointerdown={grab(:body(:window(i)), event)}
      />
    }
    <Outline
      piece={:badge}
      rect={@shown.start.outline()}
      label="The badge"
      on.pointerdown={grab(:body(:badge), event)}
    />
    if draft.selected is some(:window(index)) and @shown.windows.get(index) is some(window) {
      // It takes the focus when it's pressed, as a piece does, so that the keys go on working.
      <circle
        class="handle"
        cx={window.frame.right}
        cy={window.frame.bottom}
        r="1.3"
        tabindex="-1"
        role="button"
        aria-label="Resize window {index + 1}"
        on.pointerdown={grab(:handle(index), event)}
        on.pointermove={}
      />
    }
  </Screen>
}

fn to_steps(pixels: F64, screen_pixels: F64) -> Int {
  (pixels * F64(screen_width) / screen_pixels).round().to_int_clamped(-screen_width, screen_width)
}

// The part of a piece that takes the pointer and the focus.
view Outline(piece: Piece, rect: Rect, label: Str, ...rect) {
  <rect
    class="piece"
    class.selected={draft.selected == piece}
    x={rect.left}
    y={rect.top}
    width={rect.width()}
    height={rect.height()}
    tabindex="0"
    role="button"
    aria-label={label}
    on.focus={draft.select(piece)}
    on.pointermove={}
    ...
  />
}

fn nudge(event: KeyEvent) {
  if event.ctrl or event.alt or event.meta { return }
  piece = draft.selected else return
  step = if piece == :badge { drafting.badge_spacing } else { 1 }
  offset = match event.key {
    "ArrowLeft" => Point { x: -step, y: 0 }
    "ArrowRight" => Point { x: step, y: 0 }
    "ArrowUp" => Point { x: 0, y: -step }
    "ArrowDown" => Point { x: 0, y: step }
    else => return
  }

  event.prevent_default()
  grip: Grip = if event.shift and piece is :window(index) { :handle(index) } else { :body(piece) }
  draft.change(it => apply(edit it, grip, offset))
}
