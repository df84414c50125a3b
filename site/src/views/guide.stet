// The dotted line that shows where the badge is going, with its outline at each wall.
import ../rules/aim { Notches }
import ../rules/flight { Flight }
import ../rules/forecast { forecast }
import ../rules/game { max_ticks }

pub view Guide(flight: Flight, notches: Notches = 0, ticks_left: Size = max_ticks) {
  live ahead = forecast(flight, notches, ticks_left)
  live stops = if @ahead.landings.last() == @ahead.end {
    @ahead.landings
  } else {
    @ahead.landings + [@ahead.end]
  }

  // The line is drawn from its far end, so that its dots stay still as the badge eats them up.
  live points = ([flight.badge] + @stops).reversed().map(it => "{it.x},{it.y}").join(" ")

  <g class="guide" class.on-target={@ahead.ends_in_corner}>
    <polyline class="shadow" points={@points}/>
    <polyline class="dots" points={@points}/>
    for i, landing in @ahead.landings key i {
      outline = landing.outline()
      <rect
        x={outline.left}
        y={outline.top}
        width={outline.width()}
        height={outline.height()}
        rx="0.5"
      />
    }
  </g>
}
