@import "stet/look";

@palette { color: #e9b44c; gray: warm }

:root {
  --floor: #1f1519;
  --font-heading: "Iowan Old Style", "Palatino Linotype", Palatino, Georgia, serif;
  --radius: 10px;
  background: var(--floor);
}

body { background: radial-gradient(ellipse at 38% 45%, #3a2529, var(--floor) 70%) fixed; }

.page { display: grid; gap: 0.5rem; max-width: 110rem; margin: auto; padding: 1rem 1.5rem; background: none; }
.page > header { display: flex; flex-wrap: wrap; align-items: baseline; gap: 0 1rem; }
.page > header p { color: var(--muted-foreground); }
h1 { font-size: 1.9rem; font-style: italic; font-weight: 500; color: #f6e3bd; }

/* The picture is as large as it can be while the buttons below it stay on the screen. */
.stage { width: min(100%, max(34rem, (100dvh - 11rem) * 1160 / 860)); margin: auto; }
