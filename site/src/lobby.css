.doors { display: grid; gap: 0.5rem; margin: 0; padding: 0; border: 0; box-shadow: none; overflow: visible }
.doors :global([role="tab"]) { display: block; height: auto; margin: 0; padding: 0; border: 0; border-radius: 12px; box-shadow: none; background: none; white-space: normal; text-align: start }

.door {
  display: grid;
  grid-template-columns: 1fr auto;
  gap: 0.1rem 0.5rem;
  align-items: baseline;
  height: 100%;
  padding: 0.55rem 0.8rem 0.65rem;
  border: 1px solid var(--border);
  border-radius: 12px;
  background: var(--card);
  transition: border-color 0.2s, box-shadow 0.2s;
}
.door:hover { border-color: var(--room) }
:global([aria-selected="true"]) .door { border-color: var(--room); box-shadow: 0 0 16px -4px var(--room), inset 0 0 24px -14px var(--room) }
.door-name { font: italic 1.15rem var(--font-heading); color: var(--room) }
.door-count { color: var(--foreground); font-weight: 700; font-variant-numeric: tabular-nums }
.door-rule { grid-column: 1 / -1; color: var(--muted-foreground); font-size: 0.8rem; font-weight: 400 }

.door svg { grid-column: 1 / -1; width: 100%; height: auto; margin-top: 0.2rem; border-radius: 4px; background: #100822 }
.lit { fill: var(--room); opacity: 0.25; transition: translate 0.9s, scale 0.9s }
circle { fill: var(--foreground); transition: fill 0.5s }
circle[data-standing="spotted"] { fill: var(--spotlight) }
circle[data-standing="outside"] { fill: #54506f }

.policy { display: grid; gap: 0.6rem; align-content: start; padding: 0.8rem; border: 1px solid var(--border); border-radius: 12px; background: var(--card) }
.policy p { margin: 0; color: var(--muted-foreground); font-size: 0.82rem; line-height: 1.4 }

.reach { gap: 0.2rem; font-weight: 400 }
.reach b { color: var(--room) }

/* The browser's own slider takes each room's color, where the look's keeps the palette's. */
.reach input { all: revert; grid-column: 1 / -1; width: 100%; height: 1.5rem; margin: 0; accent-color: var(--room); cursor: pointer }
.reach input::-webkit-slider-runnable-track, .reach input::-webkit-slider-thumb { all: revert }

.working { display: grid; gap: 0.15rem; margin: 0 }
.working div { display: flex; justify-content: space-between; gap: 1rem }
.working dt { color: var(--muted-foreground); font-weight: 400 }
.working dd { margin: 0; text-align: end; font-variant-numeric: tabular-nums }

@media (width < 1000px) {
  .doors { grid-template-columns: repeat(3, minmax(0, 1fr)) }
}

@media (width < 700px) {
  .door { grid-template-columns: 1fr; padding: 0.45rem 0.5rem }
  .door-name { font-size: 0.88rem }
  .door-rule, .door svg { display: none }
}
