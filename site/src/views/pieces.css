.piece { cursor: grab; outline: none; }
.piece.held { cursor: grabbing; }

.halo { fill: #ffe9b0; fill-opacity: 0; transition: fill-opacity 150ms; }
.piece:hover .halo, .piece.held .halo { fill-opacity: 0.25; }
.piece:focus-visible .halo { stroke: #fff; stroke-width: 3; }

.brass, .gleam, .salt > * { scale: var(--detail); }
.brass { fill: #f0bf55; stroke: #6b4210; stroke-width: 2.5; }
.gleam { fill: #fff2c4; }

/* A handle that has pegs is ringed in their color, and lets those under it show through. */
.pegged .brass { fill-opacity: 0.4; stroke: currentColor; stroke-width: 3.5; }
.pegged .gleam { fill-opacity: 0; }

.start { fill: none; stroke: #fdfcf7; stroke-width: 2; stroke-dasharray: 4 4; }
.salt, .arrow { pointer-events: none; }
.glass { fill: #fdfcf7; stroke: #0b2c30; stroke-width: 2; }
.cap { fill: #b9c3cc; }
.holes { stroke: #39434d; stroke-width: 2.6; stroke-linecap: round; }
.arrow { fill: none; stroke: #fdfcf7; stroke-width: 4; stroke-linecap: round; stroke-linejoin: round; }
