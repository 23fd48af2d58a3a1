@import "stet/look";

@palette { color: #e9b44c; gray: warm }

:root {
  --floor: #1f1519;
  --panel: #170f12b0;
  --line: #f6e3bd1f;
  --cream: #f6e3bd;
  --good: #9be29a;
  --bad: #ff9c8a;
  --font-heading: "Iowan Old Style", "Palatino Linotype", Palatino, Georgia, serif;
  --radius: 10px;
  background: var(--floor);
}

body { min-height: 100dvh; background: radial-gradient(ellipse at 38% 45%, #3a2529, var(--floor) 70%); }

.page {
  display: grid;
  grid-template: "header aside" auto "main aside" 1fr / minmax(0, 1fr) 21rem;
  gap: 0 1.5rem;
  max-width: 110rem;
  min-height: 100dvh;
  margin: auto;
  padding: 1rem 1.5rem;
  background: none;
}

.page > header { grid-area: header; display: flex; flex-wrap: wrap; align-items: baseline; gap: 0 1rem; }
.page > header p { color: var(--muted-foreground); }
h1 { font-size: 1.9rem; font-style: italic; font-weight: 500; color: var(--cream); }

.toolbar { display: flex; align-self: center; margin-inline-start: auto; }

main { grid-area: main; align-self: center; }

/* The picture is as large as it can be while the button below it stays on the screen. */
.stage { width: min(100%, max(30rem, (100dvh - 10rem) * 1160 / 860)); margin: auto; }

aside { grid-area: aside; display: grid; gap: 0.75rem; align-content: center; }

aside section {
  display: grid;
  gap: 0.6rem;
  padding: 0.8rem 1rem;
  border: 1px solid var(--line);
  border-radius: 16px;
  background: var(--panel);
}

.switches { display: flex; flex-wrap: wrap; justify-content: space-between; gap: 0.5rem; }

h2 { font-family: var(--font-heading); }
aside h2 { font-size: 1.2rem; font-weight: 500; color: var(--cream); }

@media (max-width: 60rem) {
  .page {
    grid-template: "header" auto "main" auto "aside" 1fr / minmax(0, 1fr);
    gap: 0.75rem;
    padding: 0.75rem;
  }

  aside { align-content: start; width: min(100%, 46rem); margin-inline: auto; }
}
