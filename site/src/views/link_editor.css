ul { margin: 0; padding: 0; list-style: none; outline: none; }
li { display: grid; grid-template-columns: minmax(0, 1fr) auto auto auto; align-items: center; gap: 0.4rem; margin: 0 0 0.3rem; }
li > .link { justify-self: start; }
.muted { font-size: 0.8125rem; }
.adders { display: flex; gap: 0.375rem; margin-top: 0.5rem; }
