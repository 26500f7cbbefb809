.people { display: grid; grid-template-columns: minmax(0, 1fr); gap: 0.5rem; }
.filters { display: flex; flex-wrap: wrap; gap: 0.375rem; }
.filters > :global(:first-child) { flex: 1 1 9rem; width: auto; }
.switch-link { white-space: nowrap; }

/* The table is tighter than usual, so that the result fits beside the side panel. */
.people :global(:is(td, th)) { padding-inline: 0.375rem; }
.people :global(:is(td, th):nth-child(2)) { padding-inline-end: 1rem; }
.people :global(td:last-child) { white-space: normal; }
