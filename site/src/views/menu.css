.choices { display: grid; gap: 0.45rem; align-content: start; min-height: 10rem; margin: 0; padding: 0; }

.dinners { display: grid; grid-template-columns: repeat(6, minmax(0, 1fr)); gap: 2px; margin-inline: -0.4rem; }
.dinners button { display: grid; place-items: center; padding: 0.5rem 0; border-radius: 8px; }
.dinners button > :global(*) { grid-area: 1 / 1; }
.dinners button:hover { background: #ffffff10; }
.dinners button[aria-pressed="true"] { background: #e9b44c33; }

.mark { display: grid; color: var(--cream); font-size: 0.8rem; font-weight: 700; }
.mark.won { color: var(--good); font-size: 1rem; }

.star { display: grid; place-self: start end; margin: -0.45rem 0.05rem 0 0; color: #ffd75e; font-size: 0.9rem; }
.star :global(svg) { fill: currentColor; }

.story p { margin: 0.15rem 0 0; }
.score, .unaided { margin: 0; color: var(--muted-foreground); font-size: 0.8rem; }
.unaided { margin-top: -0.45rem; }
