.lead { max-width: 52rem; margin: 0; color: var(--muted-foreground) }

.evening {
  display: grid;
  grid-template-columns: minmax(0, 1fr) 17rem;
  gap: 0.5rem 1.75rem;
  align-items: start;
  padding: 1rem 1.1rem 0.6rem;
  border: 1px solid var(--border);
  border-radius: 14px;
  background: radial-gradient(36rem 14rem at 25% 0, color-mix(in srgb, var(--room) 13%, transparent), transparent) var(--card);
}

.summary { display: grid; grid-area: 1 / 2; gap: 0.4rem }
.summary > :is(h3, p) { margin: 0 }
h3 { font: italic 1.45rem var(--font-heading); color: var(--room) }
.survivors b { font-size: 2.2rem; line-height: 1 }
.average { padding-bottom: 0.5rem; color: var(--muted-foreground) }

.hill { grid-area: 1 / 1; width: 100%; user-select: none }
text { font-size: 12px; text-anchor: middle; fill: var(--muted-foreground); pointer-events: none }
.round, .count, .unnamed, .tag { text-anchor: start }
.round { fill: var(--foreground); font-weight: 700 }
.grid { stroke: #ffffff12 }
.squeezed { fill: #ffffff09 }

.level { --mood: var(--spotlight); animation: unfold 0.6s ease-out backwards }
.climber { cursor: pointer }
.roof { --mood: initial }
.slab { fill: color-mix(in srgb, var(--room) 22%, var(--card)) }
.level:nth-of-type(even) .slab { fill: color-mix(in srgb, var(--room) 30%, var(--card)) }
.edge { fill: var(--room) }
.runs-on { fill: none; stroke: var(--foreground); stroke-width: 2; stroke-linecap: round; stroke-linejoin: round; pointer-events: none }
.span { fill: var(--foreground); opacity: 0.85 }
.stem { stroke: var(--spotlight); opacity: 0.55 }
.unnamed { fill: var(--spotlight) }
.tag { fill: var(--spotlight); stroke: var(--card); stroke-width: 3; stroke-linejoin: round; paint-order: stroke }

@keyframes unfold { from { opacity: 0; translate: 0 40px } }

@media (width < 1000px) {
  .evening { grid-template-columns: minmax(0, 1fr); padding-inline: 0.6rem }
  .summary, .hill { grid-area: auto }
}
