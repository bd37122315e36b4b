.calendar { --gap: 1rem; --column-width: 22rem; align-items: start }

/* The forecast only goes beside the rest where its widest rows fit. */
.calendar > .panel { min-width: min(30rem, 100%) }

.on-new { color: var(--new-address) }
.forecast .silence { display: block; color: var(--warning); font-weight: 600; white-space: normal; overflow-wrap: anywhere }
