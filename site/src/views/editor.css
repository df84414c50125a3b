input { width: min(16rem, 45%); }
.problem { color: #ff9db4; font-weight: 600; }
.standing { display: flex; align-items: center; justify-content: center; gap: 0.8rem; }
.standing :global(.key) { outline-color: var(--gold); }

/* On a phone that's on its side, the name field and Keep course need more room than lines of text. */
.console { --margins: 9.7rem; }
