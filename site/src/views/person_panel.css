.person-panel { display: grid; grid-template-columns: minmax(0, 1fr); gap: 1.125rem; }
.finder { display: flex; flex-wrap: wrap; gap: 0.375rem; }
.finder > button { flex: 1; }
.search { flex-basis: 100%; }
.search :global(input) { width: 100%; }

.profile { display: grid; grid-template-columns: auto 1fr auto; align-items: center; gap: 0.75rem; }
.profile :global(.avatar) { width: 2.75rem; height: 2.75rem; font-size: 1rem; }
.profile h2 { margin: 0; font-size: 1.125rem; }
.profile p { margin: 0; color: var(--muted-foreground); font-size: 0.8125rem; }
.rollout-number { display: grid; justify-items: center; line-height: 1.15; }
.rollout-number b { font-size: 1.375rem; }
.rollout-number small { color: var(--muted-foreground); font-size: 0.6875rem; }

.features { display: flex; flex-wrap: wrap; gap: 0.3rem; margin: 0; padding: 0; list-style: none; }
.features li { margin: 0; }

.feature {
  display: flex;
  align-items: center;
  gap: 0.35rem;
  padding: 0.15rem 0.55rem;
  border: 1px solid var(--border);
  border-radius: 1rem;
  color: var(--muted-foreground);
  font-size: 0.8125rem;
  overflow-wrap: anywhere;
}

.feature::before { content: ""; flex: none; width: 0.5rem; height: 0.5rem; border: 1.5px solid var(--input); border-radius: 50%; }
.feature:disabled { opacity: 1; }
.feature:enabled:hover { border-color: var(--dot-in); }
.feature.is-on { background: var(--selected); color: var(--foreground); }
.feature.is-on::before { border-color: var(--dot-in); background: var(--dot-in); }
