.everything { display: grid; grid-template-columns: minmax(0, 1fr); gap: 0.75rem }
.lead { margin: 0; color: var(--muted-foreground) }
.lead b { color: var(--room) }

.members { display: flex; flex-wrap: wrap; gap: 0.3rem; max-height: 9rem; padding: 0; overflow-y: auto; list-style: none }
.members li { margin: 0; padding: 0.1rem 0.6rem; border-radius: 0.8rem; background: var(--secondary) }

.by-question { margin: 0; border: 1px solid var(--border); border-radius: 14px }
.by-question :global(:is(th, td)) { padding-inline: 0.6rem }
.by-question :global(:is(th, th *)) { white-space: normal; overflow-wrap: anywhere }
.by-question :global(th) { padding-block: 0.4rem }
.by-question :global(th:not(:first-child)) { min-width: 8rem }

/* The names stay in view as the table scrolls, so a long one mustn't fill a phone. */
.person { display: block; width: max-content; min-width: 3.5rem; max-width: 30vw; white-space: normal; overflow-wrap: anywhere }

@media (width < 700px) {
  .by-question, .by-question :global(:is(th, td)) { font-size: 0.78rem }
}
