ul { display: grid; gap: 0.45rem; margin: 0; padding: 0; list-style: none; }
.fate { display: grid; grid-template-columns: 2.8rem 1fr auto; align-items: center; gap: 0.7rem; margin: 0; }
.fate p { font: 1.02rem/1.3 var(--font-story); }
.held { display: flex; flex-wrap: wrap; justify-content: end; gap: 0.2rem; max-width: 5.5rem; }
