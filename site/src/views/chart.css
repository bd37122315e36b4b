.chart { margin: 0; min-width: 0 }

.plot { position: relative; display: flex; height: var(--chart-height, 5.5rem); border-bottom: 1px solid var(--input) }
.day { display: flex; flex: 1 1 0; align-items: end; justify-content: center; min-width: 0; border-radius: 3px }
.day:hover, .day:focus-visible { background: var(--muted) }

.bar { width: 76%; max-width: 2.25rem; min-height: 2px; border-radius: 3px 3px 0 0; background: var(--tone); overflow: hidden; print-color-adjust: exact }
.bar[data-tone=sent] { --tone: var(--new-address) }
.bar[data-tone=planned] { --tone: color-mix(in srgb, var(--new-address) 16%, transparent); box-shadow: inset 0 0 0 1px color-mix(in srgb, var(--new-address) 55%, transparent) }
.bar[data-tone=within] { --tone: var(--success-mark) }
.bar[data-tone=doubtful] { --tone: var(--warning-mark) }
.bar[data-tone=over] { --tone: var(--airmail-red) }
.bar[data-tone=neutral] { --tone: var(--muted-foreground) }
.faded { opacity: 0.35 }
.late { display: block; height: 100%; background: repeating-linear-gradient(-45deg, var(--card) 0 1.5px, transparent 1.5px 5px) }

.nothing { margin: auto auto 1rem; color: var(--muted-foreground); font-size: 0.8125rem }
.line { position: absolute; inset-inline: 0; border-top: 1px dashed var(--muted-foreground); pointer-events: none }

figcaption { display: flex; justify-content: space-between; gap: 0.5rem; margin-top: 0.3rem; color: var(--muted-foreground); font-size: 0.75rem; white-space: nowrap }
.line-key::before { content: ""; display: inline-block; width: 1em; margin: 0 0.35em 0.3em 0; border-top: 1px dashed }

.legend { display: flex; flex-wrap: wrap; gap: 0.25rem 1.25rem; margin: 0; padding: 0; list-style: none; color: var(--muted-foreground); font-size: 0.8125rem }
.legend li { display: flex; align-items: center; gap: 0.4rem; margin: 0 }
.legend .bar { width: 0.8rem; height: 0.8rem; border-radius: 3px }
