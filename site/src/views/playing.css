.score { display: flex; gap: 1.4rem; margin: 0; text-align: right; }

.score dt {
  color: var(--muted-foreground);
  font: var(--label-font);
  letter-spacing: 0.08em;
  text-transform: uppercase;
}

.score dd {
  margin: 0;
  font-size: clamp(1.15rem, 3.6vw, 1.7rem);
  font-weight: 700;
  font-variant-numeric: tabular-nums;
  line-height: 1.15;
}

/* The weave is dimmed during play, so that the guide and the badge stand out from it. */
.backdrop { opacity: 0.62; }

/* There's always room for two lines, so that a pause doesn't bring a scroll bar. */
.advice { min-height: 2.4em; line-height: 1.2; }
.how-to-aim { margin: 0; color: var(--gold); text-align: center; text-wrap: balance; }

/* Five keys share the row with the pads, so they lose their pictures sooner than the editor's. */
.console :global(.chin) { justify-content: end; }
.console :global(.pads) { margin-right: auto; }

@container monitor (max-width: 58rem) {
  .console :global(.keys .key:not(.icon)) { min-width: 4.6rem; padding-inline: 0.4rem; }
  .console :global(.keys .key:not(.icon) svg) { display: none; }
}

/* In a short window they need a second row. */
@media (max-height: 44.5rem) {
  .console { --surround: 18.2rem; }
}

@media (max-height: 30rem) and (min-width: 36rem) {
  .score div { display: flex; align-items: baseline; gap: 0.5rem; }
  .score dd { font-size: 1.1rem; }
}
