.troupe {
  display: grid;
  grid-template-columns: repeat(auto-fill, minmax(max(9.8rem, 30%), 1fr));
  gap: 0.45rem;
  margin: 0;
  padding: 0;
  list-style: none;
}

.profile {
  display: grid;
  grid-template-columns: 2.2rem 1fr;
  align-content: start;
  align-items: center;
  gap: 0.25rem 0.45rem;
  margin: 0;
  padding: 0.45rem 0.55rem;
  border: 1px solid var(--rule);
  border-radius: 8px;
  background: var(--paper-bright);
}

h3 { font: 700 0.95rem/1.15 var(--font-heading); }
h3 small { display: block; color: var(--faded); font: 0.76rem var(--font-sans); }
p { grid-column: 1 / -1; font-size: 0.8rem; line-height: 1.3; }
.loves { color: var(--good); }
.hates { color: var(--bad); }
.standing { display: flex; flex-wrap: wrap; align-items: center; gap: 0.2rem; min-height: 1.6em; }
.trust, .hearts { display: inline-flex; align-items: center; }
.trust { gap: 2px; margin-right: auto; color: var(--faded); }
.trust i { width: 9px; height: 9px; border: 1px solid #2f62b3; border-radius: 50%; }
.trust i:first-of-type { margin-left: 2px; }
.trust i.full { background: #2f62b3; }

@media (forced-colors: active) {
  .trust i.full { background: CanvasText; }
}
