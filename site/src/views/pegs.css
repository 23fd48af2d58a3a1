.pegs { pointer-events: none; }
.peg rect { fill: currentColor; stroke: #140c0ec0; stroke-width: 2; paint-order: stroke; scale: calc(0.7 + 0.3 * var(--detail)); }
