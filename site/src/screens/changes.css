ul { display: flex; flex-wrap: wrap; gap: 0.3rem; margin: 0; padding: 0; list-style: none; }
ul:empty { display: none; }
li { margin: 0; padding: 0.05em 0.6em; border-radius: 1em; background: #dfeccf; font-size: 0.85rem; }
li b { color: var(--good); }
li.loss { background: #f7dccd; }
li.loss b { color: var(--bad); }
