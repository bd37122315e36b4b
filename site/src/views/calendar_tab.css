.calendar { --gap: 1rem; --column-width: 22rem; align-items: start }
.on-new { color: var(--new-address) }
.forecast .silence { display: block; color: var(--warning); font-weight: 600; white-space: normal; overflow-wrap: anywhere }
