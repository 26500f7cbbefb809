header {
  grid-area: top;
  position: sticky;
  top: 0;
  z-index: 5;
  display: flex;
  align-items: center;
  justify-content: space-between;
  gap: 0.75rem;
  height: var(--top-height);
  padding-inline: 1.25rem 0.75rem;
  border-bottom: 1px solid var(--border);
  background: var(--card);
}

.logo { display: flex; align-items: center; gap: 0.5rem; font-weight: 650; white-space: nowrap; }
.logo :global(svg) { width: 1.5rem; height: 1.5rem; color: var(--primary-text); }
.tools { display: flex; gap: 0.125rem; }

.trial-bar {
  display: flex;
  align-items: center;
  gap: 0.25rem 0.5rem;
  min-width: 0;
  padding: 0.3rem 0.3rem 0.3rem 0.75rem;
  border: 1px solid color-mix(in srgb, var(--dot-in) 35%, transparent);
  border-radius: 0.625rem;
  background: var(--selected);
}

.trial-bar b { display: flex; align-items: center; gap: 0.3rem; color: var(--primary-text); }
.summary { display: grid; flex: 1; min-width: 0; margin-block: -0.2rem; font-variant-numeric: tabular-nums; line-height: 1.25; }
.summary p { margin: 0; }
.summary small { overflow: hidden; font-size: 0.75rem; font-weight: 600; text-overflow: ellipsis; white-space: nowrap; }

@media (max-width: 1180px) {
  .trial-bar { position: fixed; inset: auto 0.5rem 0.5rem; flex-wrap: wrap; justify-content: end; padding-block: 0.5rem; box-shadow: 0 4px 20px #0003; }
  .summary { flex-basis: min(16rem, 100% - 4.5rem); margin-block: 0; font-size: 0.8125rem; }
  .summary small { white-space: normal; overflow-wrap: anywhere; }
}

/* The title gives way to the buttons, which are larger on a touch screen. */
@media (max-width: 520px) {
  .logo { min-width: 0; line-height: 1.15; white-space: normal; }
  .tools { flex: none; }
}

@media (max-width: 440px) {
  header { gap: 0; padding-inline: 0.75rem 0.25rem; }
  .logo :global(svg) { display: none; }
  .tools { gap: 0; }
}

@media (max-width: 350px) {
  .logo { font-size: 0.75rem; }
}
