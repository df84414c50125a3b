.score { display: flex; gap: 1.4rem; margin: 0; text-align: right; }

.score dt {
  color: var(--muted-foreground);
  font: var(--label-font);
  letter-spacing: 0.08em;
  text-transform: uppercase;
}

.score dd {
  margin: 0;
  font-size: clamp(1.15rem, 3.6vw, 1.7rem);
  font-weight: 700;
  font-variant-numeric: tabular-nums;
  line-height: 1.15;
}

/* The weave is dimmed during play, so that the guide and the badge stand out from it. */
.backdrop { opacity: 0.62; }

@media (max-height: 30rem) and (min-width: 36rem) {
  .score div { display: flex; align-items: baseline; gap: 0.5rem; }
  .score dd { font-size: 1.1rem; }
}
