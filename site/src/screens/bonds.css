.bonds { display: flex; flex-wrap: wrap; align-items: center; justify-content: center; gap: 0.5rem 1.2rem; }
svg { width: 17.5rem; }
line { stroke: var(--good); }
line.sour { stroke: var(--bad); stroke-dasharray: 7 4; }
dl { display: block; flex: 1 1 14rem; margin: 0; font-size: 0.86rem; line-height: 1.35; }
dt { color: var(--good); font-weight: 700; }
dt.sour { color: var(--bad); }
dd { margin: 0 0 0.45rem; }
