.beam { fill: #fff3b0; opacity: 0.16; transform-origin: 150px -20px; animation: sweep 5s ease-in-out infinite alternate; }
.beam.late { transform-origin: 650px -20px; animation-delay: -3s; }
.gloom { fill: #120f22; opacity: 0; transition: opacity 1s; pointer-events: none; }
[data-sight="dark"] .gloom { opacity: 0.5; }
[data-sight="dark"] .beams { display: none; }
.show :global(.name) { display: none; }

.swing { animation: swing 1.9s ease-in-out infinite alternate; }
.tumble { animation: tumble 4s linear infinite; transform-origin: 0 -16px; }
.confetti { transform: translateY(-20px); animation: fall 7s linear infinite; }
.confetti-0 { fill: #ffd873; }
.confetti-1 { fill: #7fd6cd; }
.confetti-2 { fill: #f7a8b8; }
.burst { animation: burst 2.4s ease-out infinite; }
.banner { fill: #8c2226; font: 700 42px var(--font-heading); text-anchor: middle; }

@keyframes burst { from { scale: 0.1; } 60% { scale: 1; opacity: 1; } to { scale: 1.15; opacity: 0; } }
@keyframes sweep { from { rotate: -9deg; } to { rotate: 9deg; } }
@keyframes swing { from { rotate: -24deg; } to { rotate: 24deg; } }
@keyframes tumble { to { rotate: 360deg; } }
@keyframes fall { to { transform: translate(30px, 470px); } }
