section { display: grid; gap: 0.5rem; }

.plan {
  display: grid;
  grid-template: "label buttons" "terms buttons" "needs needs" / 1fr auto;
  gap: 0.25rem 0.6rem;
  padding: 0.65rem 0.85rem;
  border: 1px solid var(--rule);
  border-radius: 8px;
  background: var(--paper-bright);
  transition: border-color 0.2s;
}

.others .plan { border: 1px dashed #b9a57c; background: none; }
.plan:hover, .plan:focus-within { border-color: var(--ink); }
h4 { grid-area: label; font: 700 1.1rem/1.25 var(--font-story); }
.plan :global(.terms) { grid-area: terms; }
.plan :global(.aim:nth-child(2)) { margin-right: 0.4rem; }
.buttons { grid-area: buttons; display: flex; align-items: start; gap: 0.4rem; }
.plan :global(.needs) { grid-area: needs; }

@media (width <= 35em) {
  .plan { grid-template: "label" "terms" "needs" "buttons" / 1fr; }
  .buttons { margin-top: 0.3rem; }
  .buttons :global(button) { flex: 1; }
}
