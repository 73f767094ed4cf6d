.foreseen { display: grid; gap: 0.3rem; }
p { display: grid; font-size: 0.88rem; line-height: 1.3; }
b { font: 700 0.98rem/1.25 var(--font-story); }
span { padding-left: 0.8rem; color: var(--leaning); }
small { color: var(--faded); font: 0.78rem var(--font-sans); }
