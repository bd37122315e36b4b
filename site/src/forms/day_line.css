.line {
  display: grid;
  grid-template-columns: 8.5rem repeat(4, minmax(0, 1fr)) 10rem;
  align-items: end;
  gap: 0.25rem 0.5rem;
}

.line input { width: 100%; min-width: 0; text-align: end; font-variant-numeric: tabular-nums }
.who { display: grid; line-height: 1.25; overflow-wrap: anywhere }
.who small { color: var(--muted-foreground) }
.preview { display: flex; align-items: center; justify-content: space-between; min-height: 2.25rem; padding-inline-start: 0.5rem; font-weight: 600 }
.line .late { grid-column: 2 / -1 }
.mistake { grid-column: 2 / -1; margin: 0; color: var(--destructive); font-size: 0.875rem }

@media (min-width: 46.01rem) {
  /* The first line's labels serve as the headings of the columns. */
  .line + .line label span { display: none }
  .line label span { text-align: end }

  /* They share a row with the last heading, which has no field. */
  .line:first-child :is(.who, label) { grid-row: 1 / 3 }
  .line:first-child label { grid-template-rows: subgrid; align-items: end; row-gap: inherit }
  .line:first-child .preview { grid-area: 2 / 6 }
  .heading { grid-area: 1 / 6; text-align: end; font-weight: 500 }
}

@media (max-width: 46rem) {
  .line { grid-template-columns: repeat(4, minmax(0, 1fr)); padding-top: 0.5rem; border-top: 1px solid var(--border) }
  .line label span { font-size: 0.75rem }
  .heading { display: none }
  .who { grid-area: 1 / 1 / 2 / 3 }
  .preview { grid-area: 1 / 3 / 2 / 5 }
  .line .late, .mistake { grid-column: 1 / -1 }
}
