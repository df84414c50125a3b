// The editor's screen, on which windows and the badge are dragged, or moved with the arrow keys.
import ../rules/desktop { Desktop }
import ../rules/drafting { Piece }
import ../rules/flight { Flight }
import ../rules/geometry { Point, Rect, screen_width }
import ../state/draft
import ./guide { Guide }
import ./screen { Logo, Scenery, Screen }

type Grip = body(Piece) | handle(Int)

// The draft doesn't change until the pointer is let go, so an interrupted drag leaves no trace.
data Drag {
  grip: Grip,
  pointer: Int,
  from_x: F64,
  from_y: F64,
  before: Desktop,
  offset: Point = Point { x: 0, y: 0 },
}

fn apply(edit desktop: Desktop, grip: Grip, offset: Point) {
  match grip {
    :body(piece) => drafting.move(edit desktop, piece, offset.x, offset.y)
    :handle(index) => drafting.resize(edit desktop, index, offset.x, offset.y)
  }
}

fn Drag.outcome(self) -> Desktop {
  var desktop = @before
  apply(edit desktop, @grip, @offset)
  desktop
}

pub view DrawingBoard() {
  var drag: Drag? = none
  live shown = @drag?.outcome() else draft.desktop

  fn grab(grip: Grip, event: PointerEvent) {
    if event.button != 0 or @drag is not none { return }
    @drag = Drag {
      grip,
      pointer: event.id,
      from_x: event.client_x,
      from_y: event.client_y,
      before: draft.desktop,
    }

    if grip is :body(piece) { draft.select(piece) }
  }

  fn follow(event: PointerEvent) {
    if edit @drag is some(drag) and drag.pointer == event.id {
      drag.offset = Point {
        x: to_steps(event.client_x - drag.from_x, event.width),
        y: to_steps(event.client_y - drag.from_y, event.width),
      }
    }
  }

  fn let_go(event: PointerEvent) {
    finished = @drag else return
    if finished.pointer != event.id { return }
    @drag = none

    // A key, or another tab, may have changed the draft in the meantime.
    if finished.before == draft.desktop { draft.change(it => it = finished.outcome()) }
  }

  <Screen
    role="group"
    aria-label="The desktop that you're making"
    on.pointerdown={if event.target_is_self { draft.select(none) }}
    on.pointermove={follow(event)}
    on.pointerup={let_go(event)}
    on.pointercancel={@drag = none}
    on.keydown.escape={@drag = none}
    style.touch-action="none"
  >
    <g class="picture">
      <Scenery windows={@shown.windows}/>
      if Flight.start(@shown) is some(flight) { <Guide flight={flight}/> }
      <Logo badge={@shown.start} dye={:cyan}/>
    </g>
    for i, window in @shown.windows key i {
      <Outline
        piece={:window(i)}
        rect={window.frame}
        label="{window.app.title}, window {i + 1}"
        on.pointerdown={grab(:body(:window(i)), event)}
      />
    }
    <Outline
      piece={:badge}
      rect={@shown.start.outline()}
      label="The badge"
      on.pointerdown={grab(:body(:badge), event)}
    />
    if draft.selected is some(:window(index)) and @shown.windows.get(index) is some(window) {
      // It takes the focus when it's pressed, as a piece does, so that the keys go on working.
      <circle
        class="handle"
        cx={window.frame.right}
        cy={window.frame.bottom}
        r="1.3"
        tabindex="-1"
        role="button"
        aria-label="Resize window {index + 1}"
        on.keydown={nudge(:window(index), event)}
        on.pointerdown={grab(:handle(index), event)}
        on.pointermove={}
      />
    }
  </Screen>
}

fn to_steps(pixels: F64, screen_pixels: F64) -> Int {
  (pixels * F64(screen_width) / screen_pixels).round().to_int_clamped(-screen_width, screen_width)
}

// The part of a piece that takes the pointer and the focus.
view Outline(piece: Piece, rect: Rect, label: Str, ...rect) {
  <rect
    class="piece"
    class.selected={draft.selected == piece}
    x={rect.left}
    y={rect.top}
    width={rect.width()}
    height={rect.height()}
    tabindex="0"
    role="button"
    aria-label={label}
    on.focus={draft.select(piece)}
    on.keydown={nudge(piece, event)}
    on.pointermove={}
    ...
  />
}

fn nudge(piece: Piece, event: KeyEvent) {
  if event.ctrl or event.alt or event.meta { return }
  step = if piece == :badge { drafting.badge_spacing } else { 1 }
  offset = match event.key {
    "ArrowLeft" => Point { x: -step, y: 0 }
    "ArrowRight" => Point { x: step, y: 0 }
    "ArrowUp" => Point { x: 0, y: -step }
    "ArrowDown" => Point { x: 0, y: step }
    else => return
  }

  event.prevent_default()
  grip: Grip = if event.shift and piece is :window(index) { :handle(index) } else { :body(piece) }
  draft.select(piece)
  draft.change(it => apply(edit it, grip, offset))
}
