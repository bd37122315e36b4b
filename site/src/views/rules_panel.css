p { margin: 0 }
.stats { display: grid; grid-template-columns: repeat(3, minmax(0, 1fr)); align-items: start; gap: 0 1rem }
.verdicts { display: grid; grid-template-columns: auto 1fr; align-items: start; gap: 0.9rem 1rem; margin: 0.4rem 0 0 }
.verdicts dd { margin: 0; color: var(--muted-foreground) }
