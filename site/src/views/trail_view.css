.trail { --place-width: 10.75rem; container-type: inline-size; }
ol { margin: 0; padding: 0; list-style: none; }
li { margin: 0; }

.legend {
  display: grid;
  grid-template-columns: var(--place-width) 1fr 3.25rem 3.25rem 4.75rem 2rem;
  align-items: end;
  padding: 0 0.5rem 0.375rem 0;
  color: var(--muted-foreground);
  font-size: 0.75rem;
}

.legend span:nth-child(2) { padding-inline-start: 0.5rem; }
.figure { text-align: end; font-variant-numeric: tabular-nums; }

.stop {
  position: relative;
  display: grid;
  grid-template-columns: var(--place-width) minmax(0, 1fr);
  padding-block: 0.2rem;
  border-top: 1px solid var(--border);
}

/* The stops are drawn as stations on a line. */
.place { display: grid; align-content: start; justify-items: start; padding: 0.3rem 0.5rem 0.2rem 1.4rem; line-height: 1.25; }
.name { display: flex; align-items: start; gap: 0.15rem; }
.pencil { display: flex; flex: none; margin-block: -0.15rem; padding: 0.3rem; border-radius: var(--radius); color: var(--muted-foreground); }
.pencil:hover { background: var(--secondary); color: var(--primary-text); }
.pencil :global(svg) { width: 0.8rem; height: 0.8rem; }
.place small { color: var(--muted-foreground); font-size: 0.75rem; overflow-wrap: anywhere; }
.stop::before, .stop::after { content: ""; position: absolute; }
.stop:not(:last-child)::before { inset: 1.1rem auto -1.1rem 5px; width: 2px; background: var(--dot-in); }
.stop::after { inset: 0.7rem auto auto 0; width: 12px; height: 12px; border: 2px solid var(--dot-in); border-radius: 50%; background: var(--card); }
.stop:first-child::after { background: var(--dot-in); }

.levels { display: grid; align-content: center; }
.level { display: flex; flex-wrap: wrap; align-items: center; border-radius: var(--radius); transition: opacity 0.3s; }
.level:hover { background: var(--muted); }
.level.current { background: var(--selected); }
.level.ahead { opacity: 0.45; }

.counts {
  display: grid;
  flex: 1;
  grid-template-columns: minmax(12rem, 1.1fr) minmax(0, 1fr) 3.25rem 3.25rem 4.75rem;
  align-items: center;
  column-gap: 0;
  padding: 0.35rem 0.5rem;
  text-align: start;
}

.rule { padding-inline-end: 0.5rem; overflow-wrap: anywhere; }
.bar { display: flex; height: 0.75rem; overflow: hidden; border-radius: 3px; background: var(--secondary); }
.bar span { transition: width 0.3s; }
.bar-left { background: var(--dot-in); }
.bar-stopped { background: var(--dot-blocked); }
.stopped { color: var(--warning); }
.would-gain { color: var(--success); }
.nobody { color: var(--muted-foreground); }
.lift { flex: 0 0 2rem; }
.lift :global(button) { color: var(--primary-text); }
.excluded { flex-basis: 100%; margin: -0.3rem 0 0.2rem; padding-inline: 0.5rem; color: var(--muted-foreground); font-size: 0.75rem; }
.excluded :global(.switch-link) { color: var(--primary-text); }
.left { font-weight: 600; }

@container (max-width: 41rem) {
  .legend { grid-template-columns: 1fr 2.75rem 2.6rem 3rem 2rem; }
  .legend span:first-child { display: none; }
  .stop { grid-template-columns: minmax(0, 1fr); }
  .place { display: flex; flex-wrap: wrap; align-items: baseline; gap: 0 0.5rem; }
  .levels { padding-inline-start: 0.9rem; }
  .counts { grid-template-columns: minmax(0, 1fr) 2.75rem 2.6rem 3rem; row-gap: 0.25rem; }
  .excluded { margin-top: 0; }
  .bar { order: 1; grid-column: 1 / -1; height: 0.4rem; }
}

/* Three figures leave no room for the rule beside them. */
@container (max-width: 24rem) {
  .level { align-items: end; }
  .counts { row-gap: 0; }
  .rule { grid-column: 1 / -1; }
  .bar { order: 0; grid-column: auto; }
}
