.verdicts { display: grid; grid-template-columns: repeat(auto-fit, minmax(18rem, 1fr)); gap: 0.75rem }
.verdict {
  display: grid;
  grid-template-columns: auto minmax(0, 1fr);
  gap: 0 0.9rem;
  align-content: center;
  padding: 0.8rem 1.1rem;
  border: 1px solid var(--border);
  border-radius: 14px;
  background: var(--card);
}
.tally { grid-row: span 2; align-self: center; white-space: nowrap }
.verdict b { font-size: 2.2rem; line-height: 1 }
.verdict h3 { margin: 0; font: 700 1rem var(--font-sans) }
.verdict p { margin: 0; color: var(--muted-foreground); overflow-wrap: anywhere }

.ledger { margin: 0; padding: 0 0.6rem; border: 1px solid var(--border); border-radius: 14px }
.fate { color: var(--muted-foreground); white-space: nowrap }
.fate.stayed { padding: 0.1rem 0.6rem; border-radius: 1rem; background: color-mix(in srgb, var(--room) 18%, transparent); color: var(--room); font-weight: 700 }
.download { justify-self: end }

@media (width < 700px) {
  .ledger { padding: 0 0.2rem; font-size: 0.78rem }
  .ledger :global(:is(th, td)) { padding-inline: 0.2rem; font-size: inherit }
  .ledger :global(:is(th, th *, td)), .fate { white-space: normal }
  .ledger :global(th) { padding-block: 0.4rem }
  .fate:not(.stayed) { display: inline-block; max-width: 3.4rem }
  .fate.stayed { padding-inline: 0.35rem }
}
