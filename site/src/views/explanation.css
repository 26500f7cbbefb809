.explanation { overflow: hidden; border: 1px solid var(--border); border-radius: 0.75rem; overflow-wrap: anywhere; }

.verdict { display: flex; align-items: center; gap: 0.5rem; margin: 0; padding: 0.625rem 0.875rem; background: var(--warning-soft); color: var(--warning); font-size: 1rem; }
.is-on .verdict { background: var(--selected); color: var(--primary-text); }
.verdict :global(svg) { flex: none; width: 1.375rem; height: 1.375rem; }

ol, ul { margin: 0; padding: 0; list-style: none; }
p { margin: 0; color: var(--muted-foreground); }
.chain { padding: 0.875rem 0.875rem 0; }
.title { display: flex; margin-bottom: 0.1rem; align-items: center; justify-content: space-between; gap: 0.5rem; }

.cause { position: relative; margin: 0; padding: 0 0 0.875rem 1.5rem; }
.cause::before, .cause::after { content: ""; position: absolute; }
.cause:not(:last-child)::before { inset: 0.6rem auto -0.6rem 5px; width: 2px; background: var(--dot-blocked); }
.cause::after { inset: 0.3rem auto auto 0; width: 12px; height: 12px; border: 2px solid var(--dot-blocked); border-radius: 50%; background: var(--card); }
.root::after { background: var(--dot-blocked); box-shadow: 0 0 0 4px var(--warning-soft); }
.root p { color: var(--foreground); }
.passed::after { border-color: var(--dot-in); background: var(--dot-in); }
.passed:not(:last-child)::before { background: var(--dot-in); }

.others { display: grid; gap: 0.5rem; overflow-wrap: anywhere; }
.others li { margin: 0; padding-inline-start: 0.75rem; border-inline-start: 2px solid var(--dot-blocked); }
.only { margin-top: -0.5rem; }
