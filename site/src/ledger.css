.ledger { margin: 0; padding: 0 0.6rem; border: 1px solid var(--border); border-radius: 14px }
.fate:not(.stayed) { color: var(--muted-foreground) }
.download { justify-self: end }

@media (width < 700px) {
  .ledger { padding: 0 0.2rem; font-size: 0.78rem }
  .ledger :global(:is(th, td)) { padding-inline: 0.2rem; font-size: inherit }
  .ledger :global(:is(th, th *, td)), .ledger .fate { white-space: normal }
  .ledger :global(th) { padding-block: 0.4rem }
  .fate:not(.stayed) { display: inline-block; max-width: 3.4rem }
  .ledger .fate.stayed { padding-inline: 0.35rem }
}
