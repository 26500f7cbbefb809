.report { display: grid; grid-template-columns: minmax(0, 1fr); gap: 0.875rem; container-type: inline-size; overflow-wrap: anywhere; }
ul { margin: 0; padding: 0; list-style: none; }
li { margin: 0; }

.group {
  display: grid;
  grid-template-columns: 10rem minmax(0, 1fr) auto;
  align-items: baseline;
  gap: 0.25rem 0.75rem;
  padding-block: 0.3rem;
  border-top: 1px solid var(--border);
}

.group h4 { margin: 0; font-size: inherit; font-weight: 600; }
.group .problem { grid-column: 1 / -1; margin: 0; }
.phrases { display: flex; flex-wrap: wrap; gap: 0.375rem; }
.phrases li { padding: 0.2rem 0.6rem; border-radius: var(--radius); background: var(--selected); }

.impact {
  display: grid;
  grid-template-columns: 10rem 6.5rem minmax(0, 1fr) 12rem;
  align-items: center;
  column-gap: 0.75rem;
  padding-block: 0.15rem;
  border-top: 1px solid var(--border);
}

.totals { color: var(--muted-foreground); font-variant-numeric: tabular-nums; text-align: end; }
.totals b { color: var(--foreground); font-weight: 600; }
.sides { display: flex; justify-content: end; }

.bar { display: flex; height: 0.75rem; overflow: hidden; border-radius: 3px; background: var(--secondary); }
.kept { background: var(--dot-in); }
.gained { background: var(--dot-gained); }
.lost { background: var(--dot-lost); }

.names {
  display: grid;
  grid-column: 1 / -1;
  grid-template-columns: repeat(auto-fill, minmax(7.5rem, 1fr));
  justify-items: start;
  gap: 0.2rem 0.5rem;
  max-height: 10rem;
  margin-block: 0.25rem;
  padding: 0.5rem 0.75rem;
  overflow-y: auto;
  border-radius: var(--radius);
  background: var(--muted);
  font-size: 0.8125rem;
}

.names button { text-decoration: none; }

@container (max-width: 36rem) {
  .group { grid-template-columns: minmax(0, 1fr) auto; }
  .phrases { grid-area: 2 / 1 / auto / -1; }
  .impact { grid-template-columns: minmax(0, 1fr) auto; padding-top: 0.4rem; }
}
