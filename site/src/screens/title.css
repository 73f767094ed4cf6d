.title {
  display: grid;
  grid-template-columns: minmax(0, 3fr) minmax(0, 2fr);
  align-content: center;
  align-items: center;
  gap: 1.5rem 2.5rem;
  min-height: calc(100dvh - 1.25rem);
  padding-top: 0.5rem;
}

.words { display: grid; justify-items: start; gap: 1rem; color: var(--paper); }
h1 { color: var(--gold); font-size: clamp(min(2.4rem, 12vw), 4.6vw, 4.2rem); line-height: 1.05; text-shadow: 3px 3px var(--red); }
h1 small { display: block; color: var(--paper); font-size: 0.62em; }
.words b { color: var(--gold); }
.words p:not(.prose) { color: #c9c0dc; }
.words button { height: auto; padding: 0.7rem 1.5rem; border: 0; background: var(--gold); font: 700 1.1rem var(--font-heading); }

@media (width <= 56.25em) {
  .title { grid-template-columns: minmax(0, 1fr); align-content: start; }
  .words { padding-inline: 0.6rem; }
}
