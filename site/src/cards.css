.verdicts, .groups { display: grid; grid-template-columns: repeat(auto-fit, minmax(18rem, 1fr)); gap: 0.75rem }
.verdict, .group {
  display: grid;
  grid-template-columns: auto minmax(0, 1fr);
  column-gap: 0.9rem;
  padding: 0.8rem 1.1rem;
  border: 1px solid var(--border);
  border-radius: 14px;
  background: var(--card);
}
.tally { white-space: nowrap }
.tally b { font-size: 2.2rem; line-height: 1 }
h3 { margin: 0; font: 700 1rem var(--font-sans) }
.names { color: var(--muted-foreground); overflow-wrap: anywhere }
.names :global(:is(p, ul)) { margin: 0 }

.verdict { align-content: center }
.verdict .tally { grid-row: span 2; align-self: center }

.group { row-gap: 0.5rem; align-content: start; align-items: center }
.group .names { grid-column: 1 / -1 }
