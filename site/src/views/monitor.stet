// The plastic round the screen, and the heading above it.

pub view Marquee(eyebrow: Str, title: Str, children: view()) {
  <div class="marquee">
    <hgroup><p class="eyebrow">{eyebrow}</p><h1>{title}</h1></hgroup>
    children()
  </div>
}

// The children go on the screen, and `chin` is the row of controls below it. The caption and the
// mark go on the plastic above the screen, which always has room for them.
pub view Monitor(caption: Str = "", mark: Str = "", chin: view(), children: view()) {
  <div class="monitor">
    if not caption.is_empty() { <p class="caption">{caption}</p> }
    if not mark.is_empty() { <p class="mark">{mark}</p> }
    <div class="glass">children()</div>
    <div class="chin light">chin()</div>
  </div>
}
