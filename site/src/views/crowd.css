.crowd { display: grid; grid-template-columns: minmax(0, 1fr); gap: 0.4rem; }
.crowd > svg { width: 100%; overflow: visible; }
.head { display: flex; flex-wrap: wrap; align-items: center; gap: 0.25rem 1rem; }
.caption { display: grid; flex: 1 1 18rem; margin: 0; line-height: 1.25; overflow-wrap: anywhere; }
.caption b { font-weight: 600; }
.caption span { color: var(--muted-foreground); font-size: 0.8125rem; }
.walk { display: flex; gap: 0.25rem; margin-inline-start: auto; }
.play { min-width: 8.75rem; }

/* The dots differ in size as well as color. */
.dot { transition: fill 0.45s, r 0.45s; }
.has, .still_in { fill: var(--dot-in); }
.gains { fill: var(--dot-gained); }
.loses { fill: var(--card); r: 3.8px; }
.blocked, .just_stopped { fill: var(--dot-blocked); r: 4.2px; }
.outside, .gone { fill: var(--dot-out); r: 3.4px; }

/* The clear stroke fills the gaps, so that a click near a dot picks it. */
.dot { stroke: transparent; stroke-width: 7; }
.dot.loses { stroke: var(--dot-lost); stroke-width: 3; }
.crowd > svg .dot { cursor: pointer; }
.crowd > svg .dot:hover { stroke: color-mix(in srgb, var(--foreground) 25%, transparent); }
.picked { fill: none; stroke: var(--foreground); stroke-width: 2.5; pointer-events: none; transition: cx 0.25s, cy 0.25s; }

.key { display: flex; flex-wrap: wrap; gap: 0.1rem 1rem; margin: 0; padding: 0; color: var(--muted-foreground); font-size: 0.8125rem; list-style: none; }
.key li { display: flex; align-items: center; gap: 0.2rem; margin: 0; }
.key svg { width: 1rem; height: 1rem; }
.key b { color: var(--foreground); font-weight: 600; }

.to-chain { display: none; }

@media (max-width: 860px) {
  .to-chain { display: flex; margin-block: 0.125rem 0.25rem; }
}

/* The walk's steps stay put as "Show result" comes and goes, and as the caption wraps. */
@media (max-width: 385px) {
  .caption { align-content: start; min-height: 3.3rem; }
  .walk { flex-wrap: wrap; justify-content: end; }
  .walk .ghost { order: 1; flex-basis: 100%; }
}
