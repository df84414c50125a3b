// Draws a path as cloth. Every thread is drawn whole, and then again as dashes wherever it's on
// top, so that nothing has to look for the crossings.
//
// It's styled by attributes, so that a copy that's saved as a file needs no style sheet.
import ../rules/game { Game }
import ../rules/weave { Thread, loose_thread, threads_of }

const step_length = 2.0.sqrt()

pub view Weave(game: Game) {
  // The finished threads change only at a bounce, and the loose one follows the badge.
  live turns = game.turns
  live threads = threads_of(@turns)
  live loose = loose_thread(game)

  <g class="under" stroke-linecap="round">
    for i, thread in @threads key i { <Strand thread={thread} color={thread.dye.shade}/> }
    if @loose is some(loose) { <Strand thread={loose} color={loose.dye.shade}/> }
  </g>
  <g class="over" stroke-dasharray={step_length}>
    for i, thread in @threads key i { <Strand thread={thread} color={thread.dye.color}/> }
    if @loose is some(loose) { <Strand thread={loose} color={loose.dye.color}/> }
  </g>
}

// Broad, sheer stripes along the path, which mix as a tartan's do. The more there are, the fainter
// each one is.
pub view Bands(game: Game) {
  live threads = threads_of(game.turns)
  live opacity = min(0.3, 0.9 / F64(@threads.size + 1).sqrt())

  <g stroke-linecap="square" stroke-opacity={@opacity}>
    for i, thread in @threads key i {
      <g stroke={thread.dye.color}>
        <path d={line_of(thread)} stroke-width="14"/>
        <path d={line_of(thread)} stroke-width="5.6"/>
        <path
          d={line_of(thread)}
          stroke-width="14"
          stroke-linecap="butt"
          stroke-dasharray={step_length / 2.0}
        />
      </g>
    }
  </g>
}

fn line_of(thread: Thread) -> Text {
  "M{thread.from.x} {thread.from.y}L{thread.to.x} {thread.to.y}"
}

view Strand(thread: Thread, color: Literal) {
  live line = line_of(thread)

  // A dash is one step long, and is centered on a point of the grid.
  live offset = step_length * (if thread.is_on_top_at(thread.from.x) { 0.5 } else { 1.5 })

  <g stroke-dashoffset={@offset}>
    <path d={@line} stroke="#0d0a24" stroke-width="1.41"/>
    <path class="yarn" d={@line} stroke={color} stroke-width="1.1"/>
  </g>
}
