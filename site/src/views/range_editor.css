h3 { display: flex; justify-content: space-between; }
h3 span { color: var(--muted-foreground); font-weight: normal; }
.controls { display: grid; grid-template-columns: 3.25rem minmax(0, 1fr) 3.25rem; align-items: center; gap: 0.5rem; }
input { width: 100%; min-width: 0; padding-inline: 0.25rem; text-align: center; }
