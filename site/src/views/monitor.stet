// The plastic round the screen, and the heading above it.

pub view Marquee(eyebrow: Str, title: Str, children: view()) {
  <div class="marquee">
    <hgroup><p class="eyebrow">{eyebrow}</p><h1>{title}</h1></hgroup>
    children()
  </div>
}

// The children go on the screen, and `chin` is the row of controls below it.
pub view Monitor(chin: view(), children: view()) {
  <div class="monitor">
    <div class="glass">children()</div>
    <div class="chin light">chin()</div>
  </div>
}
