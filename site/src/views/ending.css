.ending, .loom { position: absolute; inset: 0; }
.ending { inset: -1px; }
.from-top_left { --x: 0%; --y: 0%; }
.from-top_right { --x: 100%; --y: 0%; }
.from-bottom_left { --x: 0%; --y: 100%; }
.from-bottom_right { --x: 100%; --y: 100%; }

/* The cloth begins exactly over the path on the screen, and draws back to show its reflections. */
.loom {
  animation: appear 0.5s 0.7s backwards, draw-back 1.8s 1.1s cubic-bezier(0.6, 0, 0.2, 1) backwards;
}

.loom :global(svg) { display: block; width: 100%; height: 100%; }

.flash {
  position: absolute;
  left: var(--x);
  top: var(--y);
  width: 240cqw;
  aspect-ratio: 1;
  translate: -50% -50%;
  border-radius: 50%;
  background: radial-gradient(closest-side, #ffd45e00 55%, #ffd45e55 80%, #ffd45e00 81% 88%, #ffd45ecc 96%, #fff);
  opacity: 0;
  animation: flash 1.1s ease-out;
}

.verdict {
  position: absolute;
  left: 50%;
  bottom: 4%;
  translate: -50% 0;
  display: grid;
  grid-template-columns: auto auto;
  align-items: center;
  justify-content: center;
  gap: 0 0.5em;
  width: max-content;
  max-width: 94%;
  padding: 0.45em 0.9em 0.55em;
  border: 2px solid var(--gold);
  border-radius: 0.5em;
  background: #0e0c1df2;
  font-size: clamp(1rem, 3cqw, 1.9rem);
  animation: appear 0.4s 0.5s backwards;
}

h2 { margin: 0; font-size: 1em; }

p {
  grid-column: 1 / -1;
  margin: 0;
  color: #c3bddd;
  font-size: max(0.55em, 0.75rem);
  text-align: center;
}

@keyframes appear { from { opacity: 0; } }
@keyframes flash { from { scale: 0; opacity: 1; } 60% { opacity: 0.7; } }
@keyframes draw-back { from { translate: calc(var(--x) - 50%) calc(var(--y) - 50%); scale: 3; } }

@media (prefers-reduced-motion: reduce) {
  .loom { animation: appear 0.5s 0.7s backwards; }
  .flash { display: none; }
}
