.rehearsable { display: grid; gap: 0.3rem; }
.rehearsable .picker { grid-template-columns: repeat(3, 1fr); }
.picker button { flex-direction: column; justify-content: start; gap: 0.1rem; line-height: 1.2; }
.picker b { font: 700 0.98rem/1.2 var(--font-story); }

/* A plan that can't be picked says why, so it has to stay readable. */
.picker button:disabled { border: 1px dashed #b9a57c; background: none; color: var(--faded); opacity: 1; }
.picker button:disabled b { font-weight: 400; }
.rehearsable .preview { min-height: 0; padding-left: 0.7rem; border-left: 4px solid var(--gold); }

@media (width <= 35em) {
  .rehearsable .picker { grid-template-columns: 1fr; }
}
