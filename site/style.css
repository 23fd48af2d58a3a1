@import "stet/look";

@palette { color: #e9b44c; gray: warm }

:root {
  --floor: #1f1519;
  --panel: #170f12b0;
  --line: #f6e3bd1f;
  --cream: #f6e3bd;
  --good: #9be29a;
  --bad: #ff9c8a;
  --font-heading: "Iowan Old Style", "Palatino Linotype", Palatino, Georgia, serif;
  --detail: 1;
  --radius: 10px;
  background: var(--floor);
}

body { min-height: 100dvh; background: radial-gradient(ellipse at 38% 45%, #3a2529, var(--floor) 70%); }

.page {
  display: grid;
  grid-template: "header aside" auto "main aside" 1fr / minmax(0, 1fr) 21rem;
  gap: 0 1.5rem;
  max-width: 110rem;
  min-height: 100dvh;
  margin: auto;
  padding: 1rem 1.5rem;
  background: none;
}

.page > header {
  grid-area: header;
  display: grid;
  grid-template: "title hint tools" / auto 1fr auto;
  gap: 0 1rem;
  align-items: center;
}

.page > header p { grid-area: hint; margin: 0; color: var(--muted-foreground); }
h1 { grid-area: title; margin: 0; font-size: 1.9rem; font-style: italic; font-weight: 500; color: var(--cream); }

.toolbar { grid-area: tools; display: flex; }

/* This stays at the top, so that the table doesn't shift under a drag when the words below it wrap. */
main { grid-area: main; align-self: start; }

/* The picture is as large as it can be while the button below it stays on the screen. */
.stage { width: min(100%, max(30rem, (100dvh - 10rem) * 1160 / 860)); margin: auto; }

/* The panels hang from the top, so that a slider stays under the pointer as the list below it grows. */
aside { grid-area: aside; display: grid; gap: 0.75rem; align-content: start; }

aside section {
  display: grid;
  gap: 0.6rem;
  padding: 0.8rem 1rem;
  border: 1px solid var(--line);
  border-radius: 16px;
  background: var(--panel);
}

.switches { display: flex; flex-wrap: wrap; justify-content: space-between; gap: 0.5rem; }

h2 { font-family: var(--font-heading); }
aside h2 { margin: 0; font-size: 1.2rem; font-weight: 500; color: var(--cream); }

/* The notice that a save has failed is at the foot of the window, and would cover a toast. */
.unsaved .toasts { --toasts-inset: 2.25rem 0.5rem auto auto; }

@media (max-width: 80rem) {
  .page > header { grid-template: "title tools" "hint hint" / 1fr auto; }
  .stage { width: min(100%, max(30rem, (100dvh - 11.5rem) * 1160 / 860)); }
}

@media (max-width: 60rem) {
  .page {
    grid-template: "header" auto "main" auto "aside" 1fr / minmax(0, 1fr);
    gap: 0.75rem;
    padding: 0.75rem;
  }

  aside { align-content: start; width: min(100%, 46rem); margin-inline: auto; }
}

/* On a phone the picture runs to the screen's edges, and its finer parts are drawn larger. */
@media (max-width: 36rem) {
  :root { --detail: 1.6; }
  h1 { font-size: min(1.5rem, 6.4vw); white-space: nowrap; }
  .page > header { gap: 0; }
  .page > header p { min-height: 2.6rem; }
  .toolbar button { width: min(2.2rem, 8.6vw); min-width: 0; padding: 0; }
  .stage { width: auto; margin-inline: -0.75rem; }
}

/* On a phone held sideways the picture gets the whole height, and only the panels beside it scroll. */
@media (max-height: 34rem) and (min-aspect-ratio: 3 / 2) {
  :root { --detail: 1.6; }

  .page {
    grid-template:
      "stage header" auto
      "stage aside" minmax(0, 1fr)
      "stage announcer" auto
      / minmax(0, calc(100dvh * 1160 / 860)) minmax(18.5rem, 1fr);
    gap: 0.4rem 0.25rem;
    height: 100dvh;
    padding: 0 0.5rem 0 0;
  }

  main { display: contents; }
  .stage { grid-area: stage; width: 100%; margin: auto; }

  h1 { font-size: 1.2rem; white-space: nowrap; }
  .page > header { grid-template: "title tools" "hint hint" / 1fr auto; gap: 0; }
  .page > header p { min-height: 0; font-size: 0.75rem; line-height: 1.25; }
  .toolbar button { width: 1.9rem; min-width: 0; padding: 0; }

  aside { width: 100%; overflow-y: auto; }

  /* In their usual corner, toasts would cover the main button. */
  .toasts { --toasts-inset: 2.25rem 0.5rem auto auto; max-width: 18.5rem; }
}
