.calendar { --gap: 1rem; --column-width: 22rem; align-items: start }
.on-new { color: var(--new-address) }
