.town-tumbling { --zenith: #6fb3dc; --horizon: #e4f3e6; --far: #a5cf9a; --near: #7fb567; --front: #4d8548; }
.town-ferrymead { --zenith: #68819c; --horizon: #cfdde0; --far: #8db3a0; --near: #689f6c; --front: #417553; }
.town-cinderby { --zenith: #8f9db5; --horizon: #f0dcc2; --far: #a8a79b; --near: #8b9668; --front: #5c6a48; }
.town-saltmarket { --zenith: #45708f; --horizon: #cbe6e2; --far: #9dc0b4; --near: #dcc48e; --front: #8e7044; }
.town-harrow { --zenith: #4f9fd6; --horizon: #fdf0c4; --far: #e3c977; --near: #d6ac48; --front: #92691f; }
.town-morrow { --zenith: #7f8ecb; --horizon: #fbd9c0; --far: #a9b585; --near: #84a05c; --front: #53713f; }
.town-owlpen { --zenith: #c47f78; --horizon: #fbdc9c; --far: #c9975f; --near: #a5803f; --front: #6e4c2a; }
.town-lantern { --zenith: #6d7fb4; --horizon: #e9dcea; --far: #b9c4e0; --near: #dfe7f5; --front: #5f72a3; }

.land.night { --zenith: #171a3d; --horizon: #70487a; }
.night .country { filter: brightness(0.5) saturate(0.8); }
.country { transition: filter 1s; }

.zenith { stop-color: var(--zenith); transition: stop-color 1s; }
.horizon { stop-color: var(--horizon); transition: stop-color 1s; }
.far { fill: var(--far); }
.near { fill: var(--near); }
.front { fill: var(--front); }
.cloud { fill: #fff; opacity: 0.75; }

.pennant-0 { fill: #c9302c; }
.pennant-1 { fill: #fff4e0; }
.pennant-2 { fill: #e9b44c; }
