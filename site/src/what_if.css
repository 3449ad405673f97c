.what-if {
  display: flex;
  flex-wrap: wrap;
  grid-column: 1 / -1;
  gap: 0.5rem 1rem;
  align-items: center;
  min-height: 3.75rem;
  padding: 0.5rem 1.1rem;
  border: 1px solid var(--border);
  border-radius: 14px;
  background: var(--card);
}
select { width: 11rem }
.hint { margin: 0; color: var(--muted-foreground); overflow-wrap: anywhere }
.trial { display: flex; gap: 0.5rem; align-items: center; white-space: nowrap }
.trial input { width: 7rem }

.fates { display: flex; gap: 1.25rem; margin: 0 0 0 auto; padding: 0; list-style: none }
.fates li { display: grid; min-width: 6.5rem; margin: 0 }
.fates small { color: var(--room) }
.put-back { border: 1px solid var(--gold); background: transparent; color: var(--gold) }

@media (width < 700px) {
  .what-if { padding: 0.8rem }
  .fates { flex: 1 0 100%; gap: 0.5rem; justify-content: space-between }
  .fates li { min-width: 0 }
}
