.guest { pointer-events: none; }
.shoulders { fill: currentColor; }
.arms { fill: none; stroke: currentColor; stroke-width: 12; stroke-linecap: round; }
.hair { stroke: #fff3; stroke-width: 1.5; }
.eyes { fill: #2a1c1c; }
.mouth { fill: none; stroke: #4a2020; stroke-width: 2.4; stroke-linecap: round; }

.delighted .mouth { fill: #fff; stroke-linejoin: round; }

/* labels.stet leaves room for a name and a count at the largest --detail, and sets the least size. */
text { text-anchor: middle; dominant-baseline: central; }
.name { fill: currentColor; font: italic max(13px + 8px * var(--detail), var(--least-name-size)) var(--font-heading); }

.count { scale: calc(0.4 + 0.6 * var(--detail)); }
.count circle { fill: var(--floor); stroke: currentColor; stroke-width: 2.5; }
.count text { fill: var(--foreground); font: 700 21px var(--font-sans); }
.count .long { font-size: 16px; }

@media (prefers-reduced-motion: no-preference) {
  .count { animation: pop 350ms ease-out; }
  .delighted .face { animation: bob 450ms ease-in-out 4; }
}

@keyframes pop {
  from { transform: scale(1.45); }
}

@keyframes bob {
  50% { transform: translateY(-12px) rotate(6deg); }
}
