.gauges {
  display: grid;
  grid-template-columns: repeat(3, 1fr);
  gap: clamp(0.8rem, 3vw, 1.6rem);
  margin: 0;
  padding: 0.5rem 1rem 0.8rem;
  background: var(--paper);
}

.gauge { display: grid; grid-template-columns: 1fr auto; align-items: center; gap: 0.1rem 0.5rem; }
.gauge-cash { --tint: #a87408; }
.gauge-renown { --tint: #c9302c; }
.gauge-spirits { --tint: #12807f; }
dt { display: flex; align-items: center; gap: 0.35em; color: var(--ink); font-weight: 700; }
dt :global(svg) { color: var(--tint); }
dd { margin: 0; }
.level { font: 700 1.25rem var(--font-heading); }
.track { position: relative; grid-column: 1 / -1; height: 9px; border-radius: 5px; background: var(--rule); }
.fill { display: block; height: 100%; border-radius: 5px; background: var(--tint); transition: width 0.8s; }
.goal { position: absolute; top: -3px; bottom: -3px; width: 2px; background: var(--ink); }

/* Where three won't fit side by side, each has a line of its own. */
@container (width < 27rem) {
  .gauges { grid-template-columns: auto auto 1fr; gap: 0.1rem 0.6rem; padding-block: 0.5rem; }
  .gauge { grid-column: 1 / -1; grid-template-columns: subgrid; column-gap: normal; }
  .level { min-width: 2ch; text-align: end; }
  .track { grid-column: auto; }
}

@media (forced-colors: active) {
  .track { outline: 1px solid CanvasText; }
  .fill { background: Highlight; }
  .goal { top: -4px; bottom: -4px; outline: 1px solid Canvas; background: CanvasText; }
}

.effects { display: inline-flex; flex-wrap: wrap; gap: 0.1rem 0.7rem; font-family: var(--font-sans); }
.effect { display: inline-flex; align-items: center; gap: 0.2em; color: var(--good); font-size: 0.88rem; font-weight: 700; }
.effect.loss { color: var(--bad); }
.effect.even { color: var(--faded); }
