nav {
  grid-area: list;
  position: sticky;
  top: var(--top-height);
  display: flex;
  flex-direction: column;
  gap: 0.5rem;
  height: calc(100dvh - var(--top-height));
  padding: 1rem 0.625rem;
  border-inline-end: 1px solid var(--border);
}

.heading {
  display: flex;
  align-items: baseline;
  justify-content: space-between;
  padding-inline: 0.625rem;
  color: var(--muted-foreground);
  font-size: 0.75rem;
}

h2 { color: var(--foreground); font-size: 0.875rem; }
input { flex: none; width: auto; min-width: 0; margin-inline: 0.625rem; }

/* Only the switches scroll, so that the search stays in view. The padding is for focus rings. */
.found { margin: -0.25rem; padding: 0.25rem; overflow: auto; }
.found p { margin: 0.5rem 0.625rem; }
ul { display: grid; gap: 2px; margin: 0; padding: 0; list-style: none; }
li { min-width: 0; margin: 0; }

.entry {
  display: flex;
  flex-wrap: wrap;
  align-items: baseline;
  gap: 0.3rem 0.4rem;
  width: 100%;
  padding: 0.5rem 0.625rem 0.625rem;
  border-radius: var(--radius);
  text-align: start;
}

.entry:hover { background: var(--secondary); }
.entry[aria-current="true"] { background: var(--selected); font-weight: 600; }
.name { flex: auto; min-width: 0; overflow-wrap: anywhere; }
.figures { display: flex; align-items: baseline; gap: 0.4rem; margin-inline-start: auto; }
.protected { position: relative; color: var(--primary-text); line-height: 1; }
.protected :global(svg) { vertical-align: -0.15em; }
.reach { font-variant-numeric: tabular-nums; }
.meter { position: relative; flex-basis: 100%; height: 4px; border-radius: 2px; background: var(--dot-out); }
.meter span { position: absolute; inset: 0 auto 0 0; border-radius: inherit; transition: width 0.3s; }
.promised { background: var(--dot-blocked); }
.reached { background: var(--dot-in); }

.new { flex: none; margin-inline: 0.625rem; }

@media (max-width: 1180px) {
  nav { position: static; height: auto; padding: 0.5rem; flex-flow: row wrap; align-items: center; border-inline-end: 0; border-bottom: 1px solid var(--border); }
  .heading { display: none; }
  ul { display: flex; }
  li { flex: none; min-width: 9.5rem; max-width: calc(100vw - 2rem); }
  input { width: 11rem; margin-inline: 0.25rem; }
  .found { flex: 1 1 0; }
  .new { order: -1; margin-inline: 0.25rem; }
}

@media (max-width: 640px) {
  input { flex: 1 1 0; }
  .found { flex-basis: 100%; }
}
