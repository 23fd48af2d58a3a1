header { display: flex; align-items: baseline; justify-content: space-between; }
.bounces { color: var(--muted-foreground); font-size: 0.85rem; font-variant-numeric: tabular-nums; }

ul { display: grid; gap: 0.15rem 1.25rem; margin: 0; padding: 0; list-style: none; }
ul:has(li:nth-child(7)) { grid-template-columns: 1fr 1fr; }
li { display: grid; grid-template-columns: 2.3rem 1fr 1.6rem; gap: 0.4rem; align-items: center; margin: 0; }

.who { font: italic 1rem var(--font-heading); }
.track { height: 0.5rem; border-radius: 1rem; background: #ffffff12; }
.bar { display: block; height: 100%; border-radius: inherit; background: currentColor; transition: width 150ms; }
.visits { color: var(--foreground); font-weight: 600; font-variant-numeric: tabular-nums; text-align: end; }
small { color: var(--muted-foreground); }
