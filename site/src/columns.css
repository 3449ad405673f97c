select { width: 100%; min-width: 0; text-overflow: ellipsis }
.offers { min-width: 0 }
.offer span { min-width: 0; overflow-wrap: anywhere }
.offer small { margin-inline-start: 0.4rem; color: var(--muted-foreground) }
