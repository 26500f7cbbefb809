.refusal { display: grid; grid-template-columns: minmax(0, 1fr); gap: 0.25rem; overflow-wrap: anywhere; }
p, ul, li { margin: 0; padding: 0; list-style: none; }
