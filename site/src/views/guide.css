.guide { fill: none; stroke: #fff; stroke-linecap: round; }
polyline { stroke-dasharray: 0 1.41421; }
.dots { stroke-width: 0.5; }
.shadow { stroke: #0d0a24; stroke-width: 0.95; }

rect { fill: #ffffff12; stroke-width: 0.16; opacity: 0.85; }
rect:nth-of-type(2) { opacity: 0.45; }
rect:nth-of-type(3) { opacity: 0.28; }

.on-target { stroke: var(--gold); }
.on-target .dots { stroke-width: 0.9; }
.on-target .shadow { stroke-width: 1.3; }
.on-target rect:last-of-type { fill: #ffd45e66; stroke-width: 0.35; opacity: 1; }
