label { font-weight: 400; }

.forfeit { margin: 0; color: var(--muted-foreground); font-size: 0.8rem; }

.advice { display: flex; align-items: center; justify-content: space-between; gap: 0.5rem; }
.advice p { margin: 0; color: var(--good); font-size: 0.8rem; }
.advice button { flex: none; }
.advice.carpenter { display: grid; justify-content: stretch; gap: 0.35rem; }
.advice.carpenter p { color: var(--cream); }

.dial { pointer-events: none; }
.dial circle { fill: none; stroke: #06191bc0; stroke-width: 24; }
.dial.sheer circle { stroke-opacity: 0.4; }
.dial path { stroke: var(--good); stroke-width: 1.8; }
