.question-bar, .absentees { margin-block: -0.5rem; padding: 0.6rem 1.1rem; border: 1px solid var(--border); border-radius: 14px; background: var(--card) }

.question-bar { display: flex; flex-wrap: wrap; gap: 0.4rem 1.5rem; align-items: center; margin-top: 0 }
label { display: flex; gap: 0.75rem; align-items: center; min-width: 0 }
select { width: auto; min-width: 0; text-overflow: ellipsis }
.whole-heading { flex: 1 0 100%; margin: 0; overflow-wrap: anywhere }
b { color: var(--foreground) }

h2 { margin: 0 0 0.3rem; font: italic 1.15rem var(--font-heading) }
ul { display: flex; flex-wrap: wrap; gap: 0.2rem 1.5rem; max-height: 9rem; margin: 0; padding: 0; overflow-y: auto; list-style: none }
li { margin: 0; color: var(--muted-foreground); overflow-wrap: anywhere }
