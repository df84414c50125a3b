.edge { stroke: #0d0a24; stroke-width: 1.41; }
.yarn { stroke: currentColor; stroke-width: 1.1; }
.under { stroke-linecap: round; }
.under .yarn { stroke: color-mix(in oklab, currentColor 68%, var(--screen)); }

/* This is the length of one diagonal step. */
.over { stroke-dasharray: 1.41421; }
