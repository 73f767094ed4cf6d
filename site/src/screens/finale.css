.picker.sayings { grid-template-columns: repeat(2, 1fr); }
.sayings button { flex-direction: column; gap: 0; padding-block: 0.5rem; }
.sayings q { font: italic 1.05rem/1.25 var(--font-story); }
progress { flex: 1; width: auto; }

@media (forced-colors: active) {
  progress { outline: 1px solid CanvasText; }
  progress::-webkit-progress-value { background: Highlight; }
  progress::-moz-progress-bar { background: Highlight; }
}
