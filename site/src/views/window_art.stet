// Draws a window of any size. Only its frame matters to the game.
import ../rules/desktop { AppWindow }

const bar_height = 3.0

pub view WindowArt(window: AppWindow) {
  live width = F64(window.frame.width())
  live height = F64(window.frame.height())

  // The inner <svg> moves the origin to the window's corner, and cuts off whatever doesn't fit.
  <svg
    class="window app-{window.app.name}"
    x={window.frame.left}
    y={window.frame.top}
    width={@width}
    height={@height}
  >
    <rect class="paper" width={@width} height={@height}/>
    <g transform="translate(0 {bar_height})">
      <Contents window={window} width={@width} height={@height - bar_height}/>
    </g>
    <rect class="bar" width={@width} height={bar_height}/>
    <circle class="close" cx="1.7" cy="1.6" r="0.6"/>
    if @width >= 12.0 { <text x="3.2" y="2.15">{window.app.title}</text> }
    <rect class="border" width={@width} height={@height}/>
  </svg>
}

view Contents(window: AppWindow, width: F64, height: F64) {
  match window.app {
    :notes => <path class="writing" d={ragged_lines(1.8, width, height)}/>
    :terminal => <Terminal width={width} height={height}/>
    :files => <Folders width={width} height={height}/>
    :paint => <Landscape width={width} height={height}/>
    :charts => <path class="columns" d={bars(2.8, width, height - 1.2, height - 2.6)}/>
    :music => <Player width={width} height={height}/>
    :pop_up => <Question width={width} height={height}/>
  }
}

// A number from 0 to 1 that looks random, and is the same each time that the window is drawn.
fn jitter(index: Int) -> F64 { F64((index * index * 7 + index * 3 + 9) % 11) / 10.0 }

// How many things fit along a length, with a margin at each end.
fn count_in(length: F64, pitch: F64) -> Int {
  ((length - 2.0) / pitch).floor().to_int_clamped(0, 99)
}

fn ragged_lines(left: F64, width: F64, height: F64) -> Text {
  List
    .filled_by(count_in(height, 1.9), row => {
      "M{left} {2.0 + F64(row) * 1.9}h{(width - left - 1.8) * (0.45 + 0.55 * jitter(row))}"
    })
    .join("")
}

// Upright strokes of assorted heights, centered across the window.
fn bars(pitch: F64, width: F64, floor: F64, tallest: F64) -> Text {
  count = count_in(width, pitch)
  left = (width - F64(count - 1) * pitch) / 2.0
  List
    .filled_by(
      count,
      i => "M{left + F64(i) * pitch} {floor}v{-tallest * (0.25 + 0.75 * jitter(i))}",
    )
    .join("")
}

view Terminal(width: F64, height: F64) {
  <path class="writing" d={ragged_lines(3.2, width, height)}/>
  for row in 0..count_in(height, 1.9) by 3 {
    <path class="prompt" d="M1.4 {1.5 + F64(row) * 1.9}l0.7 0.5l-0.7 0.5"/>
  }
}

view Folders(width: F64, height: F64) {
  live columns = count_in(width + 1.0, 4.6)
  live left = (width - F64(@columns) * 4.6 + 1.4) / 2.0

  for row in 0..count_in(height + 1.4, 4.2) {
    for column in 0..@columns {
      <path
        class="folder"
        d="M{@left + F64(column) * 4.6} {1.3 + F64(row) * 4.2}h1.3l0.4 0.5h1.5v2.2h-3.2z"
      />
    }
  }
}

view Landscape(width: F64, height: F64) {
  <circle class="sun" cx={width * 0.74} cy={height * 0.32} r={min(width, height) * 0.15}/>
  <g transform="scale({width} {height})">
    <path class="far-hill" d="M0 1V0.75L0.3 0.3L0.55 0.7L0.7 0.55L1 0.85V1z"/>
    <path class="near-hill" d="M0 1V0.85Q0.3 0.65 0.55 0.82T1 0.75V1z"/>
  </g>
}

view Player(width: F64, height: F64) {
  <path class="levels" d={bars(1.3, width, height - 2.6, height - 4.0)}/>
  <path class="writing" d="M1.8 {height - 1.4}H{width - 1.8}"/>
  <circle class="close" cx={width * 0.4} cy={height - 1.4} r="0.55"/>
}

view Question(width: F64, height: F64) {
  <g transform="translate({width / 2.0} {height / 2.0}) scale({min(width / 14.0, height / 7.5)})">
    <text class="centered" y="-0.8">"Bump to close"</text>
    <rect class="ok" x="-2.6" y="0.3" width="5.2" height="2.3" rx="0.5"/>
    <text class="centered" y="2">"OK"</text>
  </g>
}
