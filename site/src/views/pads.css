.pads { display: flex; align-items: center; gap: 0.7rem; }
.pad { touch-action: none; user-select: none; -webkit-user-select: none; }
.gauge { display: flex; align-items: center; gap: 3px; }
.gauge span { border-radius: 1.5px; background: #1b153330; }
.gauge .current { background: #4a35c9; }
.gauge .aimed { background: var(--gold); box-shadow: 0 0 0 2px var(--ink); }

@media (max-width: 44rem) {
  .pads { width: 100%; gap: 0.5rem; }
  .pad { flex: 1; flex-direction: column; height: 5.5rem; font-size: 1.05rem; }
}

@media (max-height: 30rem) and (min-width: 36rem) {
  .pads { display: grid; grid-template-columns: 1fr 1fr; width: 100%; gap: 0.5rem; }
  .pad { flex-direction: column; height: 5.5rem; }
  .gauge { grid-area: 1 / 1 / 2 / 3; justify-self: center; }
}

@media (max-height: 22rem) and (min-width: 36rem) {
  .pad { height: 4rem; }
}
