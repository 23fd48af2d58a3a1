.announcer {
  display: flex;
  align-items: center;
  justify-content: space-between;
  gap: 0.5rem 0.75rem;
  width: min(100%, 46rem);
  margin: auto;
  padding: 0.7rem 0.9rem 0.7rem 1.25rem;
  border: 1px solid var(--line);
  border-radius: 16px;
  background: var(--panel);
}

h2 { margin: 0 0 0.1rem; font-size: 1.3rem; font-weight: 500; color: var(--cream); }
h2[data-tone="good"] { color: var(--good); }
h2[data-tone="bad"] { color: var(--bad); }
.news { flex: 1; }
p { margin: 0; color: var(--muted-foreground); }

button { flex: none; min-height: 2.9rem; font-size: 1rem; font-weight: 600; }
.primary { min-width: 11rem; }
.next { background: var(--good); color: #12260f; }

/* The room for the words is fixed, so that the button doesn't move as they change. */
@media (max-width: 36rem) {
  .announcer { flex-wrap: wrap; gap: 0.5rem; padding: 0.75rem; }
  .news { order: 2; flex-basis: 100%; min-height: 4.4rem; text-align: center; }
  button { flex: auto; }
  .primary { min-width: auto; }
  .next { order: 1; flex-basis: 100%; }
}

/* On a phone held sideways this is in the corner, and its words grow upward from the buttons. */
@media (max-height: 34rem) and (min-aspect-ratio: 3 / 2) {
  .announcer {
    grid-area: announcer;
    flex-wrap: wrap;
    gap: 0.4rem;
    width: 100%;
    margin: 0 0 0.5rem;
    padding: 0.5rem;
  }

  .news, .next { order: 0; }
  .news { flex-basis: 100%; min-height: 0; text-align: center; }
  h2 { margin: 0; font-size: 1.1rem; }
  p { font-size: 0.8rem; line-height: 1.25; }
  button, .next { flex: auto; min-height: 2.5rem; padding-inline: 0.35rem; font-size: 0.9rem; }
  .primary { min-width: auto; }
}

/* Three buttons only fit in a narrow row, and leave room for the verdict, without their icons. */
@media (min-width: 36.01rem) and (max-width: 72rem), (max-height: 34rem) and (min-aspect-ratio: 3 / 2) {
  .next, .next ~ button { min-width: auto; font-size: 0.9rem; }
  :is(.next, .next ~ button) :global(svg) { display: none; }
}
