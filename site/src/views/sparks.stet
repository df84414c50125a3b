// Draws the sparks. Each one fades by a CSS animation.
import ../rules/geometry { Corner }
import ../state/sparks
import ./window_art { WindowArt }

pub view Sparks() {
  for it in sparks.shown {
    match it.spark {
      :ripple(rect, dye) => <rect
        class="ripple"
        x={rect.left}
        y={rect.top}
        width={rect.width()}
        height={rect.height()}
        rx="0.6"
        stroke={dye.color}
      />
      :closed(window) => <g class="closed"><WindowArt window={window}/></g>
      :near_miss(corner, steps) => <NearMiss corner={corner} steps={steps}/>
    }
  }
}

view NearMiss(corner: Corner, steps: Int) {
  <text class="near-miss" x={corner.x.clamp(14, 82)} y={corner.y.clamp(6, 56)}>
    "Missed by {steps}"
  </text>
}
