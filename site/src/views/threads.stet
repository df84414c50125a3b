// Draws a path as cloth. Every thread is drawn whole, and then again as dashes wherever it's on
// top, so that nothing has to look for the crossings.
import ../rules/dye { Dye }
import ../rules/game { Game }
import ../rules/weave { Thread, threads_of }

const step_length = 2.0.sqrt()

pub view Weave(game: Game) {
  // The finished threads change only at a bounce, and the loose one follows the badge.
  live turns = game.turns
  live threads = threads_of(@turns)
  live loose =
    Thread.between(@turns[@turns.size - 1], game.flight.badge.center(), Dye.after(game.bounces))

  for is_on_top in [false, true] {
    <g class={if is_on_top { "over" } else { "under" }}>
      for i, thread in @threads key i { <Strand thread={thread}/> }
      if @loose.from != @loose.to { <Strand thread={@loose}/> }
    </g>
  }
}

view Strand(thread: Thread) {
  live line = "M{thread.from.x} {thread.from.y}L{thread.to.x} {thread.to.y}"

  // A dash is one step long, and is centered on a point of the grid.
  live offset = step_length * (if thread.is_on_top_at(thread.from.x) { 0.5 } else { 1.5 })

  <g style.color={thread.dye.color} stroke-dashoffset={@offset}>
    <path class="edge" d={@line}/>
    <path class="yarn" d={@line}/>
  </g>
}
