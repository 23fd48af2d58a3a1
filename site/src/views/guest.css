.guest { pointer-events: none; }
.shoulders { fill: currentColor; }
.arms { fill: none; stroke: currentColor; stroke-width: 12; stroke-linecap: round; }
.eyes { fill: #2a1c1c; }
.mouth { fill: none; stroke: #4a2020; stroke-width: 2.4; stroke-linecap: round; }

text { text-anchor: middle; dominant-baseline: central; }
.name { fill: currentColor; font: italic 19px var(--font-heading); }

.count circle { fill: var(--floor); stroke: currentColor; stroke-width: 2.5; }
.count text { fill: var(--foreground); font: 700 21px var(--font-sans); }

@media (prefers-reduced-motion: no-preference) {
  .count { animation: pop 350ms ease-out; }
}

@keyframes pop {
  from { transform: scale(1.45); }
}
