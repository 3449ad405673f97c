.everything { display: grid; grid-template-columns: minmax(0, 1fr); gap: 0.75rem }
.lead { margin: 0; color: var(--muted-foreground) }
.lead b { color: var(--room) }

.groups { display: grid; grid-template-columns: repeat(auto-fit, minmax(18rem, 1fr)); gap: 0.75rem }
.group {
  display: grid;
  grid-template-columns: auto minmax(0, 1fr);
  gap: 0.5rem 0.9rem;
  align-content: start;
  align-items: center;
  padding: 0.8rem 1.1rem;
  border: 1px solid var(--border);
  border-radius: 14px;
  background: var(--card);
}
.tally { white-space: nowrap }
.group b { font-size: 2.2rem; line-height: 1 }
.group h3 { margin: 0; font: 700 1rem var(--font-sans) }
.group :is(p, ul) { grid-column: 1 / -1; margin: 0; color: var(--muted-foreground) }
.group ul { display: flex; flex-wrap: wrap; gap: 0.3rem; max-height: 9rem; padding: 0; overflow-y: auto; list-style: none }
.group li { margin: 0; padding: 0.1rem 0.6rem; border-radius: 0.8rem; background: var(--secondary); overflow-wrap: anywhere }

.by-question { margin: 0; border: 1px solid var(--border); border-radius: 14px }
.by-question :global(:is(th, td)) { padding-inline: 0.6rem }
.by-question :global(:is(th, th *)) { white-space: normal; overflow-wrap: anywhere }
.by-question :global(th) { padding-block: 0.4rem }
.by-question :global(th:not(:first-child)) { min-width: 8rem }

/* The names stay in view as the table scrolls, so a long one mustn't fill a phone. */
.person { display: block; width: max-content; min-width: 3.5rem; max-width: 30vw; white-space: normal; overflow-wrap: anywhere }
.outcome { white-space: nowrap }
.outcome.absent { color: var(--muted-foreground); font-style: italic }
.outcome.stayed { padding: 0.1rem 0.6rem; border-radius: 1rem; background: color-mix(in srgb, var(--room) 18%, transparent); color: var(--room); font-weight: 700 }

@media (width < 700px) {
  .by-question, .by-question :global(:is(th, td)) { font-size: 0.78rem }
}
