// The parts of the picture that playing and editing share. They're drawn in the grid's own units.
import ../rules/badge { Badge }
import ../rules/desktop { AppWindow, is_open }
import ../rules/dye { Dye }
import ../rules/geometry { Corner, screen_height, screen_width }
import ./window_art { WindowArt }

pub view Screen(children: view(), ...svg) {
  <svg class="screen" viewBox="0 0 {screen_width} {screen_height}" ...>children()</svg>
}

// The glow goes under the windows, so that it only peeks out round a pop-up.
pub view Scenery(windows: [AppWindow]) {
  for corner in Corner.all if is_open(corner, windows) {
    <g class="goal" data-corner={corner.name} transform="translate({corner.x} {corner.y})">
      <circle r="15"/>
      <circle r="10"/>
      <circle r="5.5"/>
      <path d="M-7 0H7M0 -7V7"/>
    </g>
  }

  for i, window in windows key i { <WindowArt window={window}/> }
}

// `progress` is how far the badge has come on its next step, from 0 to 1. The rules keep that whole
// step clear, so the drawing never overlaps a wall either.
pub view Logo(badge: Badge, dye: Dye, progress: F64 = 0.0) {
  live outline = badge.outline()

  <svg
    class="logo"
    x={F64(@outline.left) + F64(badge.heading.dx) * progress}
    y={F64(@outline.top) + F64(badge.heading.dy) * progress}
    width={@outline.width()}
    height={@outline.height()}
    viewBox="0 0 24 24"
    preserveAspectRatio="none"
  >
    <rect width="24" height="24" rx="1" fill={dye.color}/>
    <path
      class="lettering"
      transform="translate(1.8 0) skewX(-12)"
      d="M3 4h2.4v3.4h2.2V4H10v9H7.6V9.6H5.4V13H3zM11.2 4h2.4v9h-2.4zM14.6 4H21v2.3h-2V13h-2.4V6.3h-2z"
    />
    <ellipse class="lettering" cx="12" cy="17.8" rx="9.4" ry="2.8"/>
    <ellipse cx="12" cy="17.7" rx="2.4" ry="0.9" fill={dye.color}/>
  </svg>
}
