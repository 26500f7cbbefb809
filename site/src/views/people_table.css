/* A narrower search box lets the filters fit on one row. */
.people :global(input[type="search"]) { width: 8.5rem; min-width: 0; }
