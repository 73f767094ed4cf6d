.name {
  fill: #fffaf2;
  font: 700 17px var(--font-heading);
  text-anchor: middle;
}

[data-mood="glad"] .figure { animation: hop 0.45s ease-out 2; }

@keyframes hop {
  50% { transform: translateY(-9px); }
}
