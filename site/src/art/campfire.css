svg { display: block; width: 100%; border-radius: 8px; }
.flame { animation: flicker 0.5s ease-in-out infinite alternate; }

@keyframes flicker { to { transform: scale(0.94, 1.08) skewX(3deg); } }
