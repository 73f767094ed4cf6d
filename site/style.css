@import "stet/look";

@palette { color: #b5271f; gray: warm }

/* The page is a paper playbill on a night sky, whatever the device prefers. */
:root {
  --night: #1d1a33;
  --paper: #fbf3e0;
  --paper-bright: #fffcf4;
  --rule: #e2d2b0;
  --ink: #2b2233;
  --faded: #6b5d63;
  --red: #b5271f;
  --gold: #e9b44c;
  --good: #1d6b42;
  --bad: #b5271f;
  --font-heading: Superclarendon, Rockwell, "Bookman Old Style", "DejaVu Serif", Georgia, serif;
  --font-story: "Iowan Old Style", Charter, Georgia, "Liberation Serif", serif;
}

html { background: var(--night); }

.page {
  min-height: 100dvh;
  padding: 0 max(1.25rem, 50% - 43rem) 1.25rem;
  background: radial-gradient(ellipse at 50% 0, #3a2c55, var(--night) 70%);
  color: var(--ink);
}

h1, h2, h3, h4, p { margin: 0; }
h1, h2 { font-family: var(--font-heading); font-weight: 700; }
button { max-width: 100%; font-weight: 600; white-space: normal; }
button:not(.primary, .danger, .ghost, [role="tab"]) { border: 1px solid #a8946c; background: var(--paper-bright); color: var(--ink); }
button:not(.primary, .danger, .ghost, [role="tab"]):hover { border-color: var(--ink); }

.masthead {
  display: flex;
  flex-wrap: wrap;
  align-items: center;
  justify-content: space-between;
  gap: 0.4rem 1.5rem;
  padding: 0.4rem 0;
  color: var(--paper);
}

.masthead h1 { color: var(--gold); font-size: 1.3rem; }

.tools { display: flex; flex-wrap: wrap; justify-content: center; }
.tools button { color: var(--paper); }
.tools button:hover { background: #ffffff22; }
.tools button:disabled { background: none; }

/* This line keeps its room while it's empty, so that no button moves between two presses of Undo. */
.tools p { width: 0; min-width: 100%; min-height: 1lh; padding-inline: 0.75rem; font-size: 0.78rem; line-height: 1.3; }

.spread {
  display: grid;
  grid-template: "stage story" auto "notes story" 1fr / minmax(0, 1fr) minmax(0, 1fr);
  align-items: start;
  gap: 0.8rem 1.1rem;
}

/* During the final show there's nothing to plan, so the stage takes over, and the notes go below. */
@media (width > 56.25em) {
  .spread.watching { grid-template: "stage story" "notes notes" / minmax(0, 3fr) minmax(0, 2fr); }
  .watching .stage { position: sticky; top: 0.5rem; }
  .watching .notes { position: relative; }
}

.sheet { overflow: hidden; border-radius: 10px; background: var(--paper); box-shadow: 0 6px 24px #0006; }
.stage { grid-area: stage; container-type: inline-size; }
.scene { display: block; width: 100%; }
.notes { grid-area: notes; padding: 0.1rem 0.7rem 0.7rem; }
.sheet [role="tablist"] { flex-wrap: wrap; row-gap: 0; }
.notes [role="tabpanel"] { margin: 0; padding: 0.55rem 0 0; }
.story { grid-area: story; }

/* An awning hangs along the top of the story. */
.story::before {
  content: "";
  display: block;
  height: 22px;
  background: repeating-linear-gradient(90deg, var(--red) 0 28px, #f0dcb4 28px 56px);
  mask: radial-gradient(14px 12px at 14px 10px, #000 96%, #0000) 0 0 / 28px 22px,
    linear-gradient(#000 0 0) 0 0 / 100% 10px no-repeat;
}

.screen { display: grid; gap: 0.7rem; padding: 0.8rem clamp(0.8rem, 2.5vw, 1.5rem) 1.1rem; animation: arrive 0.35s; }
.screen [role="tabpanel"] { display: grid; gap: inherit; margin: 0; padding: 0; }
.screen h2 { color: var(--red); font-size: 1.65rem; line-height: 1.15; outline: none; }

@keyframes arrive {
  from { opacity: 0; transform: translateY(6px); }
}

.screen .kicker, .divider {
  color: var(--faded);
  font: 700 0.74rem/1.6 var(--font-sans);
  letter-spacing: 0.09em;
  text-transform: uppercase;
}

.divider { display: flex; align-items: center; gap: 0.6rem; }
.divider::after { content: ""; flex: 1; border-top: 1px solid var(--rule); }
.prose { font: 1.12rem/1.45 var(--font-story); }
.aside { color: var(--faded); font-size: 0.9rem; }
.actions { display: flex; flex-wrap: wrap; align-items: center; justify-content: end; gap: 0.6rem; }
.actions button, dialog button { padding-block: 0.25rem; }
.actions > p { display: flex; flex-wrap: wrap; align-items: center; gap: 0 0.5rem; margin-right: auto; }
.heart { color: var(--red); fill: currentColor; }

[data-leaning="willing"] { --leaning: var(--good); }
[data-leaning^="needs"] { --leaning: #8a5a00; }
[data-leaning="unmoved"] { --leaning: var(--bad); }

.notice { display: grid; gap: 0.3rem; padding: 0.55rem 0.85rem; border-radius: 8px; background: #f1e4c6; font-size: 0.93rem; }
.notice .tokens { display: flex; flex-wrap: wrap; align-items: center; gap: 0.3rem 1rem; font-weight: 700; }
.tokens small { font-weight: 400; }
.thanks { grid-template-columns: 2.4rem 1fr; align-items: center; gap: 0.6rem; padding-block: 0.35rem; }
.thanks q { font: italic 1.02rem var(--font-story); }
.preview { display: grid; align-content: start; gap: 0.35rem; min-height: 3.2rem; }
.strain { color: var(--bad); }

/* A picker is a grid of buttons, of which the chosen ones are pressed. */
.picker { display: grid; gap: 0.4rem; }
.picker.powers { grid-template-columns: repeat(auto-fill, minmax(max(8.25rem, 22%), 1fr)); }
.picker.people { grid-template-columns: repeat(6, 1fr); }
.picker button { min-width: 0; height: auto; padding: 0.35rem 0.4rem; }
.picker.people button { flex-direction: column; justify-content: start; gap: 0.1rem; }
.picker .portrait { width: 3.4rem; height: 3.4rem; }
.picker small { color: var(--faded); font-size: 0.74rem; font-weight: 400; }
.page .picker button[aria-pressed="true"] { border-color: var(--red); background: #ffe9b0; box-shadow: 0 0 0 2px var(--red); color: var(--ink); }

/* Widths are in em, so that larger text gets the layout of a narrower screen. */
@media (width <= 35em) {
  .tools button, .tools p { padding-inline: 0.4rem; }
  .tools button { font-size: 0.875rem; }
  .picker.people { grid-template-columns: repeat(3, 1fr); }
  .notes [role="tablist"] { justify-content: space-between; gap: 0.3rem; }
  .actions button { min-height: 2.5rem; }
}

@media (width <= 56.25em) {
  .page { padding-inline: 0.5rem; }
  .masthead { justify-content: center; gap: 0.3rem 1.5rem; }
  .spread { grid-template: "stage" "story" "notes" / minmax(0, 1fr); }
}

@media (prefers-reduced-motion: reduce) {
  *, ::before, ::after { animation: none !important; transition: none !important; }
}
