.list-bar { display: flex; flex-wrap: wrap; gap: 0.4rem }
.list-bar button { border-radius: 2rem }
.choice { background: transparent; color: var(--muted-foreground) }
.choice[aria-pressed="true"] { background: var(--foreground); color: var(--background) }
.edit { border: 1px solid var(--gold); background: transparent; color: var(--gold) }
