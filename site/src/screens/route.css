ol { display: flex; align-items: center; gap: 18px; margin: 0; padding: 0; list-style: none; }

li {
  position: relative;
  width: 12px;
  height: 12px;
  margin: 0;
  border: 2px solid var(--gold);
  border-radius: 50%;
}

li + li::before {
  content: "";
  position: absolute;
  top: 3px;
  right: 13px;
  width: 12px;
  border-top: 2px dotted #8d84a8;
}

li.passed { background: var(--gold); }
li[aria-current] { background: #fff; box-shadow: 0 0 0 3px var(--red), 0 0 12px 4px #ffd87388; }
li:last-child { border-radius: 2px; }

@media (forced-colors: active) {
  li.passed { background: CanvasText; }
  li[aria-current] { outline: 3px solid Highlight; outline-offset: 1px; background: Highlight; }
}
