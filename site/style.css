@import "stet/look";

@palette { color: #7c5cff }

:root {
  --ink: #1b1533;
  --room: #0e0c1d;
  --screen: #171338;
  --gold: #ffd45e;
  --bezel: clamp(8px, 1.6vw, 18px);
  --label-font: 600 0.72rem/1.5 ui-monospace, Menlo, Consolas, monospace;
  background: var(--room);
}

body { background: var(--room); }

.page {
  min-height: 100dvh;
  padding: 0 clamp(0.4rem, 2vw, 1.5rem);
  background: none;
  outline: none;
}

/* The monitor is as large as it can be with its heading, controls and hint all in view. */
.console {
  display: grid;
  gap: 0.6rem;
  width: min(100%, max(36rem, (100dvh - var(--surround, 15.5rem)) * 1.6 + 2 * var(--bezel)));
  margin: 0 auto;
  padding: 0;
}

.eyebrow {
  margin: 0;
  color: var(--gold);
  font: var(--label-font);
  letter-spacing: 0.08em;
  text-transform: uppercase;
}

.hint { margin: 0; color: #c3bddd; text-align: center; text-wrap: balance; }

/* The buttons on the monitor look like a keyboard's keys. */
.keys { display: flex; flex-wrap: wrap; align-items: center; gap: 0.5rem; }

.key {
  border: 1.5px solid var(--ink);
  border-radius: 0.5rem;
  background: #fbf6ea;
  color: var(--ink);
  box-shadow: 0 3px 0 var(--ink);
  font-weight: 700;
  outline-color: #4a35c9;
}

.key:hover:enabled { background: #fff; }
.key.go { min-width: 7rem; }
.key.go, .key.go:hover:enabled { background: var(--gold); }
.key:active:enabled, .key.down { translate: 0 3px; box-shadow: none; }

/* On a small monitor the keys lose their pictures, so that they stay in one row. */
@container monitor (max-width: 47rem) {
  .keys .key:not(.icon) { min-width: 5rem; padding-inline: 0.55rem; }
  .keys .key:not(.icon) svg { display: none; }
}

@media (max-width: 44rem) {
  .keys, .keys .key:not(.icon), .chin > .key { flex-grow: 1; }
}

/* On a phone that's on its side, the controls go beside the screen. */
@media (max-height: 30rem) and (min-width: 36rem) {
  .console { gap: 0.3rem; width: min(100%, (100dvh - var(--margins, 8.5rem)) * 1.6 + 17rem); }
  .console .eyebrow { display: none; }
  .keys, .keys .key:not(.icon), .chin > .key { flex-grow: 1; }
}
