@import "stet/look";

@palette { color: #5146d9 }

:root {
  --top-height: 3.25rem;

  /* What a person's dot means. The bars and badges use the same colors. */
  --dot-in: light-dark(#5146d9, #9a93ff);
  --dot-blocked: light-dark(#f2b45c, #a8742a);
  --dot-out: light-dark(#e3e3ec, #33333f);
  --dot-gained: light-dark(#0f9f6e, #3ddc9b);
  --dot-lost: light-dark(#dc2f4f, #ff7088);
}

body { background: var(--sidebar); }

.app {
  display: grid;
  grid-template: "top top top" auto "list main panel" 1fr / 14rem minmax(0, 1fr) 22.5rem;
  min-height: 100dvh;
}

main {
  grid-area: main;
  display: flex;
  flex-direction: column;
  gap: 0.875rem;
  width: 100%;
  max-width: 76rem;
  margin-inline: auto;
  padding: 1.125rem 1.25rem;
}

.no-switches { grid-column-end: -1; max-width: 52rem; }
.no-switches > .empty { padding-block: 4rem; }

aside {
  grid-area: panel;
  position: sticky;
  top: var(--top-height);
  height: calc(100dvh - var(--top-height));
  padding: 0.375rem 1.125rem 1.25rem;
  overflow-y: auto;
  border-inline-start: 1px solid var(--border);
  background: var(--card);
}

h1, h2 { margin: 0; }
h3 { margin: 0 0 0.5rem; font-size: 0.875rem; }

/* Stet's look pulls a question's text up by 0.5rem, into this margin. */
.confirm h2 { margin-bottom: 1rem; }

.sheet { padding: 0.75rem 1rem; border: 1px solid var(--border); border-radius: 0.75rem; background: var(--card); }

.details { padding-top: 0.25rem; scroll-margin-top: calc(var(--top-height) + 0.5rem); }
[role="tabpanel"] { margin: 0; padding: 0.75rem 0 0; }
.pip { display: inline-block; width: 0.45rem; height: 0.45rem; border-radius: 50%; background: var(--dot-gained); }

.problem { margin: 0.5rem 0 0; color: var(--destructive); font-size: 0.8125rem; overflow-wrap: anywhere; }
form > .problem { margin-top: -0.75rem; }

.delta { font-size: 0.75rem; font-weight: 650; font-variant-numeric: tabular-nums; }
.gain { color: var(--success); }
.loss { color: var(--destructive); }

.switch-link { flex-shrink: 1; min-width: 0; color: inherit; font-weight: 600; text-align: start; text-decoration: none; white-space: normal; overflow-wrap: anywhere; }
.switch-link:hover { color: var(--primary-text); text-decoration: underline; }

@media (max-width: 1180px) {
  .app { grid-template: "top top" auto "list list" auto "main panel" 1fr / minmax(0, 1fr) 21rem; }

  /* The trial's bar moves to the foot of the window, and mustn't cover the end of the page. */
  .app:has(.trial-bar) :is(main, aside) { padding-bottom: 6.5rem; }
  .app:has(.trial-bar .loss) aside { padding-bottom: 9rem; }

  /* A message that calls for a second press mustn't cover Apply. */
  .raised { --toasts-inset: auto 0.5rem 9rem auto; }
}

@media (max-width: 860px) {
  .app { grid-template: "top" auto "list" auto "main" auto "panel" 1fr / minmax(0, 1fr); }
  main { padding-inline: 0.75rem; }
  .app:has(.trial-bar):has(aside) main { padding-bottom: 1.125rem; }
  aside { position: static; height: auto; border-inline-start: 0; border-top: 1px solid var(--border); }
  #panel-top { scroll-margin-block: 4rem 70dvh; }
}

@media (max-width: 440px) {
  .details [role="tablist"] { justify-content: space-between; gap: 0.5rem; }
}

@media (prefers-reduced-motion: reduce) {
  * { transition: none !important; }
}
