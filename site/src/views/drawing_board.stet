// The editor's screen, on which windows and the badge are dragged, or moved with the arrow keys.
import ../rules/drafting { Draft, Piece }
import ../rules/flight { Flight }
import ../rules/geometry { Point, Rect, screen_width }
import ../state/draft
import ./guide { Guide }
import ./screen { Logo, Scenery, Screen }

type Grip = body(Piece) | handle(id: Int)

// The draft doesn't change until the pointer is let go, so an interrupted drag leaves no trace.
data Drag {
  grip: Grip,
  pointer: Int,
  from_x: F64,
  from_y: F64,
  change_count: Int,
  offset: Point = Point { x: 0, y: 0 },
}

fn apply(edit changed: Draft, grip: Grip, offset: Point) {
  match grip {
    :body(piece) => changed.move(piece, offset.x, offset.y)
    :handle(id) => changed.resize(id, offset.x, offset.y)
  }
}

fn Drag.outcome(self, take changed: Draft) -> Draft {
  apply(edit changed, @grip, @offset)
  changed
}

pub view DrawingBoard() {
  var grabbed: Drag? = none

  // A drag ends as soon as a key, or another tab, changes the draft.
  live drag = if @grabbed?.change_count == draft.change_count { @grabbed } else { none }
  live shown = @drag?.outcome(draft.current) else draft.current
  live desktop = @shown.desktop()

  fn grab(grip: Grip, event: PointerEvent) {
    if event.button != 0 or @drag is not none { return }
    @grabbed = Drag {
      grip,
      pointer: event.id,
      from_x: event.client_x,
      from_y: event.client_y,
      change_count: draft.change_count,
    }

    if grip is :body(piece) { draft.select(piece) }
  }

  fn follow(event: PointerEvent) {
    if edit @grabbed is some(drag) and drag.pointer == event.id {
      drag.offset = Point {
        x: to_steps(event.client_x - drag.from_x, event.width),
        y: to_steps(event.client_y - drag.from_y, event.width),
      }
    }
  }

  fn let_go(event: PointerEvent) {
    finished = @drag else return
    if finished.pointer != event.id { return }
    @grabbed = none
    draft.change(it => apply(edit it, finished.grip, finished.offset))
  }

  <Screen
    role="group"
    aria-label="The desktop that you're making"
    on.pointerdown={if event.target_is_self { draft.select(none) }}
    on.pointermove={follow(event)}
    on.pointerup={let_go(event)}
    on.pointercancel={@grabbed = none}
    on.keydown.escape={@grabbed = none}
    on.keydown={nudge(event)}
    style.touch-action="none"
  >
    <g class="picture">
      <Scenery windows={@desktop.windows}/>
      if Flight.start(@desktop) is some(flight) { <Guide flight={flight}/> }
      <Logo badge={@shown.start} dye={:cyan}/>
    </g>
    // The focus stays with its window, and passes to the screen when that's closed.
    for i, it in @shown.windows {
      <Outline
        piece={:window(it.id)}
        rect={it.window.frame}
        label="{it.window.app.title}, window {i + 1}"
        on.pointerdown={grab(:body(:window(it.id)), event)}
      />
    }
    <Outline
      piece={:badge}
      rect={@shown.start.outline()}
      label="The badge"
      on.pointerdown={grab(:body(:badge), event)}
    />
    if draft.selected is some(:window(id)) and @shown.index_of(id) is some(index) {
      // It takes the focus when it's pressed, as a piece does, so that the keys go on working. Its
      // empty `on.pointermove` is there for the same reason as Outline's.
      <circle
        class="handle"
        cx={@desktop.windows[index].frame.right}
        cy={@desktop.windows[index].frame.bottom}
        r="1.3"
        tabindex="-1"
        role="button"
        aria-label="Resize window {index + 1}"
        on.pointerdown={grab(:handle(id), event)}
        on.pointermove={}
      />
    }
  </Screen>
}

fn to_steps(pixels: F64, screen_pixels: F64) -> Int {
  (pixels * F64(screen_width) / screen_pixels).round().to_int_clamped(-screen_width, screen_width)
}

// The part of a piece that takes the pointer and the focus. An element that has both
// `on.pointerdown` and `on.pointermove` keeps hold of the pointer until it's let go. So the empty
// handler lets a drag go on past the screen's edge, with its moves still bubbling up to the screen.
view Outline(piece: Piece, rect: Rect, label: Str, ...rect) {
  <rect
    class="piece"
    class.selected={draft.selected == piece}
    x={rect.left}
    y={rect.top}
    width={rect.width()}
    height={rect.height()}
    tabindex="0"
    role="button"
    aria-label={label}
    on.focus={draft.select(piece)}
    on.pointermove={}
    ...
  />
}

fn nudge(event: KeyEvent) {
  if event.ctrl or event.alt or event.meta { return }
  piece = draft.selected else return
  step = if piece == :badge { drafting.badge_spacing } else { 1 }
  offset = match event.key {
    "ArrowLeft" => Point { x: -step, y: 0 }
    "ArrowRight" => Point { x: step, y: 0 }
    "ArrowUp" => Point { x: 0, y: -step }
    "ArrowDown" => Point { x: 0, y: step }
    else => return
  }

  event.prevent_default()
  grip: Grip = if event.shift and piece is :window(id) { :handle(id) } else { :body(piece) }
  draft.change(it => apply(edit it, grip, offset))
}
