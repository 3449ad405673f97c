.booth { display: flex; flex-wrap: wrap; gap: 0.75rem 1.5rem; padding: 0.9rem 1.1rem }

/* The story keeps room for its longest lines, so that the page doesn't jump as it plays. */
.story { flex: 1 1 20rem; min-height: 5.6rem }
h2 { margin: 0; font: italic 1.3rem var(--font-heading); color: var(--room) }
.narration { margin: 0.2rem 0 0; font-size: 1rem; line-height: 1.35; overflow-wrap: anywhere }

/* The deck has room for the longest head count, so that its buttons hold still as that changes. */
.deck { width: min(23rem, 100%); display: grid; gap: 0.5rem; align-content: center; justify-items: center; margin-inline: auto }
.transport { display: flex; gap: 0.4rem }
.play { min-width: 9.5rem; background: var(--room); color: #14081f; font-weight: 700 }
.head-count { text-align: center }

@media (width < 700px) {
  .booth { flex-direction: column-reverse }
  .story { flex: none; min-height: 7.2rem }
}

/* Only some head counts would fit on one line here, so they all take two. */
@media (width < 440px) {
  .head-count :global(span:last-child) { display: block }
}
