.effect { display: grid; gap: 0.4rem; padding: 0.75rem 1rem; border-radius: var(--radius); background: var(--muted) }
.effect p { margin: 0 }
