.floor { display: block; width: 100%; background: #0b0a18; user-select: none; touch-action: pan-y }
text { font-size: 12.5px; text-anchor: middle }

/* Everything that has a place on the number line glides together, so that it stays in step. */
.walker, .rope, .middle, .tick, .carpet { transition: translate 0.9s ease-in-out, scale 0.9s ease-in-out }

.tile { fill: var(--room); opacity: 0.13 }
.shade-1 { opacity: 0.2 }
.shade-2 { opacity: 0.28; fill: #8a5cff }
.shade-3 { opacity: 0.3 }

.step { fill: #241542 }
.tick { animation: appear 1.3s }
.tick path { fill: none; stroke: #ffffff1c }
.tick text { fill: var(--muted-foreground); font-variant-numeric: tabular-nums }

.chalk { stroke: var(--gold); stroke-width: 1.5; opacity: 0.7 }
.velvet { fill: none; stroke: #e3204c; stroke-width: 4.5; stroke-linecap: round }
.plaque { fill: #2a1a00; font-weight: 700 }
.brass { fill: var(--gold) }

.guest { cursor: grab; pointer-events: none }
.handle { fill: transparent; pointer-events: all }
.guest[data-standing="spotted"] { --mood: var(--spotlight) }
.guest[data-standing="outside"] { --mood: #8b8fae; cursor: pointer }
.spotlight { animation: appear 1.3s; pointer-events: none }
.spotlight ellipse { fill: var(--spotlight); opacity: 0.4 }

.tag {
  fill: #d9cdf3;
  stroke: #140b26;
  stroke-width: 3;
  stroke-linejoin: round;
  paint-order: stroke;
  pointer-events: none;
  animation: appear 1.3s;
}
.tag[data-standing="spotted"] { fill: var(--spotlight); font-weight: 700 }
.tag[data-standing="on_rope"] { fill: #fff; font-weight: 700 }

/* What belongs to a new beat waits for the gliding to end. */
@keyframes appear { from, 60% { opacity: 0 } }

/* When the view closes in after the ropes have moved, the two glides have to fit in one beat. */
.closing-in :is(.walker, .rope, .middle, .tick, .carpet) { transition-duration: 0.6s }
.closing-in .tick { animation-duration: 0.7s }

/* A drag can't wait for it. */
.dragging :is(.walker, .rope, .middle, .carpet) { transition-duration: 0.08s }
.dragging :is(.tag, .spotlight) { animation-duration: 0s }
.dragging .guest { cursor: grabbing }
