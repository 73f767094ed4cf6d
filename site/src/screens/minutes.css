.motion {
  display: grid;
  gap: 0.4rem;
  padding: 0.6rem 0.85rem;
  border: 1px solid var(--rule);
  border-radius: 8px;
  background: var(--paper-bright);
}

.motion[data-stamp="refused"] { background: none; }
header { display: flex; flex-wrap: wrap; align-items: center; gap: 0.2rem 0.6rem; }
header h3 { flex: 1; }
h3 { font: 700 1.1rem/1.2 var(--font-story); }
h3 small { display: block; color: var(--faded); font: 0.8rem var(--font-sans); }

.stamp {
  flex: none;
  padding: 0.05em 0.5em;
  border: 3px double;
  border-radius: 4px;
  color: #8a5a00;
  font: 700 0.85rem/1.5 var(--font-heading);
  text-transform: uppercase;
  rotate: -5deg;
  animation: stamp 0.3s 0.5s ease-in backwards;
}

[data-stamp="carried"] .stamp { color: var(--good); }
[data-stamp="refused"] .stamp { color: var(--bad); }

@keyframes stamp {
  from { opacity: 0; scale: 2.2; }
}

.vote { display: grid; grid-template-columns: 2.9rem 1fr; align-items: center; gap: 0.6rem; line-height: 1.3; }
.voter { display: flex; align-items: center; gap: 0.25rem; font-size: 0.85rem; }
.voter b { margin-right: 0.2rem; color: var(--good); }
.no .voter b { color: var(--bad); }
q { margin-right: 0.5rem; font: italic 1.02rem var(--font-story); }
.sum { display: inline-block; color: var(--faded); font-size: 0.78rem; }

.result { display: grid; gap: 0.5rem; padding-left: 0.9rem; border-left: 4px solid var(--gold); }
.result h3 { color: var(--bad); }
