.help { display: grid; gap: 0.8rem; }
h2 { font: italic 500 1.5rem var(--font-heading); color: var(--cream); outline: none; }
ul { display: grid; gap: 0.5rem; margin: 0; padding: 0; list-style: none; }
b { color: var(--primary-text); }
