.picture { pointer-events: none; }
.piece { fill: transparent; outline: none; cursor: grab; }
.piece:hover { stroke: #ffffffaa; stroke-width: 0.25; }
.piece.selected, .piece:focus-visible { stroke: var(--gold); stroke-width: 0.5; }

/* The clear stroke makes the handle large enough for a finger. */
.handle {
  fill: var(--gold);
  stroke: transparent;
  stroke-width: 3;
  filter: drop-shadow(0 0 0.3px #000);
  outline: none;
  cursor: nwse-resize;
}
