@import "stet/look";

@palette { color: #b5271f; gray: warm }

/* The page is a paper playbill on a night sky, whatever the device prefers. */
:root {
  --night: #1d1a33;
  --paper: #fbf3e0;
  --paper-bright: #fffcf4;
  --rule: #e2d2b0;
  --ink: #2b2233;
  --faded: #6b5d63;
  --red: #b5271f;
  --gold: #e9b44c;
  --good: #1d6b42;
  --bad: #b5271f;
  --font-heading: Superclarendon, Rockwell, "Bookman Old Style", "DejaVu Serif", Georgia, serif;
  --font-story: "Iowan Old Style", Charter, Georgia, "Liberation Serif", serif;
}

body {
  background: radial-gradient(ellipse at 50% 0, #3a2c55, var(--night) 70%) fixed var(--night);
}

.page { max-width: 86rem; margin: 0 auto; padding: 0 1.25rem 1.25rem; color: var(--ink); }

.masthead {
  display: flex;
  flex-wrap: wrap;
  align-items: center;
  justify-content: space-between;
  gap: 0.4rem 1.5rem;
  padding: 0.7rem 0;
  color: var(--paper);
}

.masthead h1 { color: var(--gold); font-size: 1.3rem; }

.spread {
  display: grid;
  grid-template: "stage story" auto "notes story" 1fr / minmax(0, 1fr) minmax(0, 1fr);
  align-items: start;
  gap: 0.8rem 1.1rem;
}

.sheet { overflow: hidden; border-radius: 10px; background: var(--paper); box-shadow: 0 6px 24px #0006; }
.stage { grid-area: stage; }

@media (max-width: 900px) {
  .page { padding-inline: 0.5rem; }
  .spread { grid-template: "stage" "story" "notes" / minmax(0, 1fr); }
}

@media (prefers-reduced-motion: reduce) {
  *, ::before, ::after { animation: none !important; transition: none !important; }
}
