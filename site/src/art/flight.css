.trail { fill: none; stroke: #fffaf2; stroke-width: 4; stroke-linecap: round; stroke-dasharray: 1 12; }
.soar { animation: launch 1.6s cubic-bezier(0.1, 0.7, 0.3, 1), drift 2.6s 1.6s ease-in-out infinite alternate; }

@keyframes launch { from { translate: -280px 150px; } }
@keyframes drift { to { translate: 8px -10px; } }
