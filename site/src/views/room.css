/* Only the width is set, so that the drawing fills the element and pointer positions scale exactly. */
.room { display: block; width: 100%; user-select: none; touch-action: none; }

.shadow { fill: #0006; stroke: #0006; transform: translateY(9px); }
.wood { fill: none; stroke: #96592f; }
.wood.dark-edge { stroke: #5d331b; }
.wood.shine { stroke: #c98a4f; }
.may-aim :is(.cloth, .rim-shade, .reach, .chalk, .string) { cursor: crosshair; }
.rim-shade { fill: none; stroke: #0004; stroke-width: 10; }

.reach { fill: currentColor; fill-opacity: 0.1; stroke: currentColor; stroke-opacity: 0.55; stroke-width: 1.5; }
.reach { transition: fill-opacity 500ms; }
.lit .reach { fill-opacity: 0.45; transition: none; }

.string line { stroke-width: calc(1.7px * var(--detail)); stroke-opacity: 0.9; stroke-linecap: round; }
.string circle { fill: #fff3d6; }
.chalk { fill: none; stroke: #dff3ec; stroke-opacity: 0.4; stroke-width: calc(1.2px * var(--detail)); stroke-linejoin: round; }
.chalk.bold { stroke-opacity: 0.65; }

.refused { pointer-events: none; }
.outline { fill: none; stroke: var(--bad); stroke-width: 4; stroke-dasharray: 10 8; }
.fault circle { fill: #d23c2a; stroke: #fff; stroke-width: 2; }
.fault path { stroke: #fff; stroke-width: 4; stroke-linecap: round; }
