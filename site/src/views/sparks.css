.ripple, .closed, .near-miss { opacity: 0; transform-box: fill-box; transform-origin: center; }
.ripple { fill: none; stroke-width: 0.35; animation: ripple 0.45s ease-out; }
.closed { animation: close 0.3s ease-in; }

.near-miss {
  fill: #fff;
  stroke: var(--ink);
  stroke-width: 0.8;
  paint-order: stroke;
  font-size: 3px;
  font-style: italic;
  font-weight: 800;
  text-anchor: middle;
  animation: linger 1.2s;
}

@keyframes ripple { from { opacity: 0.9; } to { scale: 1.5; } }
@keyframes close { from { opacity: 1; } to { scale: 0.3; } }
@keyframes linger { from, 70% { opacity: 1; } }

@media (prefers-reduced-motion: reduce) {
  .ripple, .closed { animation: none; }
}
