.terms { display: flex; flex-wrap: wrap; align-items: center; gap: 0.3rem; }
.aim { padding: 0 0.5em; border-radius: 1em; background: #efe2c4; font-size: 0.8rem; }
