.shapes { display: grid; grid-template-columns: repeat(6, minmax(0, 1fr)); gap: 2px; margin-inline: -0.4rem; }

.shapes button {
  display: grid;
  gap: 0.15rem;
  justify-items: center;
  padding: 0.35rem 0;
  border-radius: 8px;
  color: var(--muted-foreground);
  font-size: 0.75rem;
}

.shapes button:hover { background: #ffffff10; }
.shapes button[aria-pressed="true"] { background: #e9b44c26; color: var(--cream); }

.thumbnail { width: min(2.6rem, 100%); height: auto; }
.thumbnail path { fill: #134443; stroke: #c98a4f; stroke-width: 44; }

.slider { display: grid; grid-template-columns: 4rem 1fr 1.8rem; gap: 0.5rem; align-items: center; font-weight: 400; }
.slider > * { grid-column: auto; }
.slider input { min-width: 0; min-height: 0; height: 1.4rem; }
.amount, .bearing { font-weight: 600; font-variant-numeric: tabular-nums; text-align: end; }
.mirror { font-weight: 400; }

.aim { display: grid; grid-template-columns: 4rem auto auto 1fr auto auto; gap: 0.3rem; align-items: center; }
.bearing { text-align: center; }
