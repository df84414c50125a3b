.screen {
  display: block;
  width: 100%;
  background:
    radial-gradient(circle, #ffffff17 1px, transparent 1.4px) 0 0 / calc(100% / 24) calc(100% / 15),
    radial-gradient(ellipse at 50% 40%, #2b2560, var(--screen) 85%);
  user-select: none;
}

.goal circle { fill: #ff4fa3; opacity: 0.16; }
.goal circle:nth-of-type(2) { fill: #ff7a59; opacity: 0.26; }
.goal circle:nth-of-type(3) { fill: #ffb84d; opacity: 0.45; }
.goal path { stroke: var(--gold); stroke-width: 1.2; stroke-linecap: round; }
.lettering { fill: var(--ink); }
