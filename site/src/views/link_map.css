/* The padding keeps the zoom buttons off the boxes. */
svg { display: block; width: 100%; padding-bottom: 2.75rem; }

/* A thin strip has to be in the middle, or zooming in would miss it. */
.wide { padding-block: 2.75rem; }

.key { display: flex; flex-wrap: wrap; gap: 0.1rem 1rem; margin: 0 0 0.5rem; padding: 0; color: var(--muted-foreground); font-size: 0.8125rem; list-style: none; }
.key li { display: flex; align-items: center; gap: 0.4rem; margin: 0; }
.sample { width: 1.4rem; border-top: 2px solid var(--input); }
.sample.must-be-off { border-top-style: dashed; }
.sample.blocking { border-top: 3px solid var(--warning-mark); }
.sample-lamp { width: 0.55rem; height: 0.55rem; border-radius: 50%; background: var(--dot-in); }

.wire { fill: none; stroke: var(--input); stroke-width: 1.25; opacity: 0.6; }
.wire.must-be-off { stroke-dasharray: 5 4; }
.wire.on-route { stroke: var(--foreground); stroke-width: 1.75; opacity: 0.8; }
.wire.blocking { stroke: var(--warning-mark); stroke-width: 3.5; opacity: 1; }

.node { cursor: pointer; outline: none; }
.box { fill: var(--card); stroke: color-mix(in srgb, var(--input) 55%, transparent); }
.node.blocking .box { fill: var(--warning-soft); stroke: var(--warning-mark); }
.node.central .box, .node:hover .box { stroke: var(--dot-in); stroke-width: 2; }
.node:focus-visible .box { stroke: var(--foreground); stroke-width: 3; }
.name { fill: var(--foreground); font-size: 13px; font-weight: 600; }
.count { fill: var(--muted-foreground); font-size: 12px; text-anchor: end; }
.track { fill: var(--dot-out); }
.reached { fill: var(--dot-in); }
.lamp { fill: none; stroke: var(--input); }
.is-on .lamp { fill: var(--dot-in); stroke: var(--dot-in); }

/* The map doesn't glide under the keyboard, since a box is measured and scrolled to at once. */
:global(.zoomable .zoomable-picture:has(.node:focus-visible)) { transition: none; }

/* The page scrolls a box clear of the top bar, and of the trial's bar at the foot of the window. */
.node { scroll-margin-block: var(--top-height) 6.5rem; }
