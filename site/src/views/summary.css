.summary { display: grid; grid-template-columns: repeat(2, minmax(0, 1fr)); gap: 1rem }

h2 small { margin-inline-start: 0.35rem; font: 400 0.9rem var(--font-sans); color: var(--muted-foreground) }
p, dt { margin: 0; color: var(--muted-foreground); font-size: 0.875rem }

.sum { display: flex; flex-wrap: wrap; gap: 0.25rem 1.25rem; margin: auto 0 }
.sum dd, .finish { margin: 0; font: 600 2.25rem/1.15 var(--font-heading); color: var(--foreground) }
.sum .on-new dd { color: var(--new-address) }

/* The three figures read as a sum. */
.sum > div + div { position: relative; padding-inline-start: 2.25rem }
.sum > div + div::before { position: absolute; inset: auto auto 0.15rem 0; font-size: 1.5rem; color: var(--muted-foreground) }
.on-old::before { content: "+" }
.total::before { content: "=" }

.split-bar { height: 0.8rem; border-radius: 1rem; background: var(--old-address); overflow: hidden }
.split-bar div { height: 100%; min-width: 4px; background: var(--new-address); transition: width 0.4s }

.reminder { color: var(--warning) }

footer { margin: 0; display: flex; flex-wrap: wrap; align-items: center; gap: 0.25rem }
footer p { margin-inline-end: auto }

.completion { --chart-height: 5rem }
.completion header { display: flex; flex-wrap: wrap; align-items: baseline; justify-content: space-between; column-gap: 1rem }
.slip { white-space: nowrap }
.completion .finish { font-size: 1.6rem; line-height: 1 }

@media (max-width: 52rem) {
  .summary { grid-template-columns: minmax(0, 1fr) }
}

@media (max-width: 34rem) {
  footer p { flex-basis: 100% }
  .sum { column-gap: 0.5rem }
  .sum dd { font-size: 1.4rem }
  .sum > div + div { padding-inline-start: 1.2rem }
  .sum > div + div::before { bottom: 0; font-size: 1.1rem }
}
