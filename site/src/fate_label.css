.fate-label { white-space: nowrap }
.absent { color: var(--muted-foreground); font-style: italic }
.stayed { padding: 0.1rem 0.6rem; border-radius: 1rem; background: color-mix(in srgb, var(--room) 18%, transparent); color: var(--room); font-weight: 700 }
