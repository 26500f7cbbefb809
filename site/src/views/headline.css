.headline { display: grid; gap: 0.3rem; overflow-wrap: anywhere; scroll-margin-top: calc(var(--top-height) + 1.125rem); }
h1 { font-size: clamp(1.3rem, 1.85vw, 1.9rem); font-weight: 650; letter-spacing: -0.02em; line-height: 1.2; }
strong { color: var(--primary-text); font-weight: inherit; white-space: nowrap; }
p { margin: 0; color: var(--muted-foreground); }
b { color: var(--foreground); font-weight: 600; }
