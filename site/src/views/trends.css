header { display: flex; flex-wrap: wrap; align-items: center; gap: 0.25rem 0.75rem }
header .hint { margin-inline-start: auto }
h3 { margin: 0 0 0.4rem; color: var(--muted-foreground); font-size: 0.8125rem; font-weight: 500 }

.charts { display: grid; grid-template-columns: minmax(0, 1.5fr) repeat(3, minmax(0, 1fr)); gap: 1rem 2rem }

@media (max-width: 64rem) {
  .charts { grid-template-columns: repeat(auto-fit, minmax(max(14rem, 40%), 1fr)) }
}
