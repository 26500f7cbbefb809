.editor { display: grid; grid-template-columns: minmax(0, 1fr); gap: 1rem; }
p { margin: 0; color: var(--muted-foreground); font-size: 0.8125rem; overflow-wrap: anywhere; }

.identity { display: flex; flex-wrap: wrap; gap: 0.375rem 0.125rem; }
.identity select { flex: 1; width: 0; font-weight: 600; }
.identity p { flex-basis: 100%; }

.ticks { display: flex; flex-wrap: wrap; align-items: center; gap: 0.5rem 1.5rem; }

.condition { display: grid; grid-template-columns: 5rem 1fr; align-items: baseline; margin-top: 0.4rem; font-size: 0.8125rem; }
.condition > span { color: var(--muted-foreground); }
.choices { display: flex; flex-wrap: wrap; gap: 0.25rem; }
.choice { padding: 0.15rem 0.55rem; border: 1px solid var(--border); border-radius: 1rem; }
.choice:hover { border-color: var(--dot-in); }
.choice[aria-pressed="true"] { border-color: var(--primary); background: var(--primary); color: var(--primary-foreground); }
.any[aria-pressed="true"] { border-color: var(--input); background: var(--secondary); color: inherit; }
