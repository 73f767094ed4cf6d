.help { width: 42rem; max-width: calc(100vw - 1rem); background: var(--paper); color: var(--ink); }
h2 { color: var(--red); font-size: 1.5rem; outline: none; }
h3 { margin: 0.9rem 0 0; font: 700 1rem var(--font-heading); }
p, ul { margin: 0.3rem 0 0; }
ul { padding-left: 1.2rem; }
li { margin: 0.15rem 0; }
.scopes { padding: 0; }
.scopes li { display: flex; align-items: center; gap: 0.5rem; }
