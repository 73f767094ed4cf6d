.balloon, .tether { transition: transform 1.8s cubic-bezier(0.5, 0, 0.3, 1); }
.balloon { color: #fff; }
.tether { fill: none; stroke: #fffaf2; stroke-width: 1px; vector-effect: non-scaling-stroke; }
.skin { fill: var(--power); stroke: #fffaf2; stroke-width: 1.5; }
.shine { fill: none; stroke: #fff; stroke-width: 2.5; stroke-linecap: round; opacity: 0.45; }
.halo { fill: #fff3b0; opacity: 0; transition: opacity 0.25s; }
.lit .halo { opacity: 0.9; }
.bob { animation: bob 3.2s ease-in-out infinite alternate; }

@keyframes bob {
  from { transform: rotate(-3deg) translateY(-2px); }
  to { transform: rotate(3deg) translateY(2px); }
}

.token {
  display: inline-grid;
  flex: none;
  place-items: center;
  width: 1.6em;
  height: 1.6em;
  border-radius: 50%;
  background: var(--power);
  color: #fff;
  vertical-align: middle;
}

.token :global(svg) { width: 62%; height: 62%; }

.power-hiring { --power: #b8551a; }
.power-route { --power: #2c7d4f; }
.power-purse { --power: #a87408; }
.power-safety { --power: #c9302c; }
.power-bill { --power: #7a4a9e; }
.power-tent { --power: #2f62b3; }
.power-animals { --power: #12807f; }
.power-megaphone { --power: #bd3d7c; }
