.needs { display: flex; flex-wrap: wrap; gap: 0.3rem 1.1rem; margin: 0.2rem 0 0; padding: 0; list-style: none; }
li { display: flex; align-items: center; gap: 0.4rem; margin: 0; line-height: 1.15; }
b { display: block; font-size: 0.85rem; }
li :global(small) { display: block; color: var(--leaning, var(--faded)); font-size: 0.82rem; }
