.window { --paper: #fbf6ea; --bar: #cfc8e8; }
.app-notes { --paper: #fff3c4; --bar: #f2d06b; }
.app-files { --bar: #9cc7f5; }
.app-paint { --paper: #c9ecf5; --bar: #f5b48f; }
.app-terminal { --paper: #10231f; --bar: #9adbb8; }
.app-music { --paper: #efe6fb; --bar: #c5a9f2; }
.app-charts { --bar: #8fdcd8; }
.app-pop_up { --paper: #ffe9ee; --bar: #ff6f91; }

.paper { fill: var(--paper); }
.bar { fill: var(--bar); stroke: var(--ink); stroke-width: 0.18; }
.border { fill: none; stroke: var(--ink); stroke-width: 0.5; }
.close, .ok { fill: #fff; stroke: var(--ink); stroke-width: 0.18; }

text { fill: var(--ink); font-size: 1.55px; font-weight: 700; text-rendering: geometricPrecision; }
.centered { text-anchor: middle; }

.writing { stroke: #241d3d40; stroke-width: 0.5; stroke-linecap: round; }
.app-notes .writing { stroke-dasharray: 3 1 1.5 1 4 1 2 1; }
.app-terminal .writing { stroke: #5fd49a99; stroke-dasharray: 2 1 4 1 0.5 1; }
.prompt { fill: none; stroke: #9af0c0; stroke-width: 0.28; }
.folder { fill: #bcd9f8; stroke: #5f8fc7; stroke-width: 0.16; stroke-linejoin: round; }
.columns { stroke: #67c4c0; stroke-width: 1.9; }
.levels { stroke: #a98be0; stroke-width: 0.8; }
.sun { fill: #ffd76b; }
.far-hill { fill: #8fa8d8; }
.near-hill { fill: #7cc79a; }

/* This window is as dark as the screen, and a wall has to be easy to see. */
.app-terminal .border { stroke: var(--bar); }
