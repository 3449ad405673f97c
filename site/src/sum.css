.sum { margin: 0; color: var(--muted-foreground); font-variant-numeric: tabular-nums }
span { white-space: nowrap }
b { color: var(--foreground) }
