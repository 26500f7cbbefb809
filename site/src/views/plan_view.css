.planner {
  display: grid;
  grid-template: "asked answer" auto "holds answer" 1fr / 15rem minmax(0, 1fr);
  gap: 1rem 1.5rem;
  overflow-wrap: anywhere;
}

.asked { grid-area: asked; }
.holds { grid-area: holds; }
.answer { grid-area: answer; display: grid; grid-template-columns: minmax(0, 1fr); align-content: start; gap: 0.75rem; outline: none; }

ul, li, dl, dd, .answer p { margin: 0; padding: 0; list-style: none; }
.target input { width: 100%; }
.holds ul { display: grid; gap: 0.3rem; }
.holds label { font-weight: normal; }
.range { white-space: nowrap; }

.verdict { font-weight: 600; }
.offer { display: grid; grid-template-columns: minmax(0, 1fr); justify-items: start; gap: 0.75rem; }
.figures { display: flex; flex-wrap: wrap; gap: 0.5rem 2rem; }
.figures dt { color: var(--muted-foreground); font-size: 0.8125rem; font-weight: normal; }
.figures dd { font-size: 1.5rem; font-weight: 650; line-height: 1.2; }
.widenings { display: flex; flex-wrap: wrap; gap: 0.375rem; }
.widenings li { padding: 0.2rem 0.6rem; border-radius: var(--radius); background: var(--selected); }
.widenings b { margin-inline-end: 0.2rem; }
b { font-weight: 600; }

@media (max-width: 1000px) {
  .planner { grid-template: "asked" auto "answer" auto "holds" auto / minmax(0, 1fr); }
}
