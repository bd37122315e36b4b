.figure { font-variant-numeric: tabular-nums }
.figure small { display: inline; color: var(--muted-foreground) }
.figure .rate { display: inline-block; min-width: 3rem }
.over, .over small { color: var(--destructive); font-weight: 600 }
