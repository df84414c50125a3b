// A finished path, mirrored in the screen's walls over and over, with its corner in the middle.
import browser
import ../rules/game { Game }
import ../rules/geometry { Corner, screen_height, screen_width }
import ./threads { Bands, Weave }

// The cloth is this many screens across.
const repeats = 3

// `number` has to be unique on the page.
pub view Cloth(game: Game, number: Int, ...svg) {
  live corner = game.corner else Corner.top_left
  live left = @corner.x - repeats * screen_width / 2
  live top = @corner.y - repeats * screen_height / 2
  live width = repeats * screen_width
  live height = repeats * screen_height
  live bolt = "M{@left} {@top}h{@width}v{@height}h{-@width}z"

  <svg viewBox="{@left} {@top} {@width} {@height}" ...>
    <defs>
      <g id="path-{number}">
        <Bands game={game}/>
        <Weave game={game}/>
        if game.corner is some(corner) { <Medallion corner={corner}/> }
      </g>
      <pattern
        id="repeat-{number}"
        width={2 * screen_width}
        height={2 * screen_height}
        patternUnits="userSpaceOnUse"
      >
        <use href="#path-{number}"/>
        <use href="#path-{number}" transform="translate({2 * screen_width} 0) scale(-1 1)"/>
        <use href="#path-{number}" transform="translate(0 {2 * screen_height}) scale(1 -1)"/>
        <use href="#path-{number}" transform="rotate(180 {screen_width} {screen_height})"/>
      </pattern>
    </defs>
    <path d={@bolt} fill="#1d1846"/>

    // A fainter copy, one screen along and one down, fills the gaps as the back of a cloth does.
    <rect
      x={@left - screen_width}
      y={@top - screen_height}
      width={@width}
      height={@height}
      transform="translate({screen_width} {screen_height})"
      fill="url(#repeat-{number})"
      opacity="0.4"
    />
    <path d={@bolt} fill="url(#repeat-{number})"/>
  </svg>
}

// Its four reflections make a diamond round the corner that was hit.
view Medallion(corner: Corner) {
  <g transform="translate({corner.x} {corner.y}) rotate(45)" stroke="#ffd45e">
    <rect x="-7" y="-7" width="14" height="14" fill="#1d1846" stroke-width="1.1"/>
    <rect x="-3.5" y="-3.5" width="7" height="7" fill="#ffd45e"/>
  </g>
}

// Saves the cloth that has this id as an SVG file.
pub fn download(id: Str, title: Str) {
  cloth = document.get_element_by_id(id) else return
  Files.download(File([XMLSerializer().serialize_to_string(cloth)], "{title}.svg"))
}
