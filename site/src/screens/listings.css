.programme { display: grid; grid-template-columns: repeat(auto-fit, minmax(min(100%, 30rem), 1fr)); gap: 0.6rem 1rem; }
.programme > p { grid-column: 1 / -1; }
section { display: grid; align-content: start; gap: 0.35rem; }

.listing {
  display: flex;
  flex-wrap: wrap;
  align-items: center;
  gap: 0.15rem 0.6rem;
  padding: 0.45rem 0.6rem;
  border: 1px solid var(--rule);
  border-radius: 8px;
  background: var(--paper-bright);
}

h4 { flex: 1 1 auto; font: 700 1rem/1.25 var(--font-story); }
.listing :global(.terms), .listing :global(.needs) { width: 100%; }
.too-dear { width: 100%; color: var(--bad); font-size: 0.85rem; font-weight: 700; }
.promised { margin-top: 0.15rem; font-size: 0.85rem; font-weight: 700; }
.for-encore { display: inline-flex; align-items: center; gap: 0.25em; padding: 0 0.55em; border-radius: 1em; background: var(--gold); font-size: 0.78rem; font-weight: 700; }
