.floor { display: block; width: 100%; background: #0b0a18; user-select: none; touch-action: pan-y }
text { font-size: 12.5px; text-anchor: middle }

/* Everything that has a place on the number line glides together, so that it stays in step. */
.walker, .rope, .middle, .tick, .carpet { transition: translate 0.9s ease-in-out, scale 0.9s ease-in-out }

.wall-top { stop-color: #120823 }
.wall-bottom { stop-color: color-mix(in srgb, var(--room) 30%, #1c0d36) }
.boards { fill: #150c28 }
.list-title { fill: var(--foreground); font-size: 14px; text-anchor: start }
.sign {
  font: italic 24px var(--font-heading);
  text-anchor: end;
  fill: #fff;
  filter: drop-shadow(0 0 2px var(--room)) drop-shadow(0 0 9px var(--room));
}

.tile { fill: var(--room); opacity: 0.13 }
.shade-1 { opacity: 0.2 }
.shade-2 { opacity: 0.28; fill: #8a5cff }
.shade-3 { opacity: 0.3 }

.step { fill: #241542 }
.tick { animation: appear 1.3s }
.tick path { fill: none; stroke: #ffffff1c }
.tick text { fill: var(--muted-foreground); font-variant-numeric: tabular-nums }

.center-line { stroke: #ffffff70; stroke-dasharray: 3 5 }
.rays { fill: #ffffff0e }
.chain { stroke: #9a8cbd }
.ball { fill: #d9d2ee; filter: drop-shadow(0 0 9px #ffffffa0) }
.facets { fill: none; stroke: #6d5f96; stroke-width: 0.9 }

.chalk { stroke: var(--gold); stroke-width: 1.5; opacity: 0.7 }
.velvet { fill: none; stroke: #e3204c; stroke-width: 4.5; stroke-linecap: round }
.plaque { fill: #2a1a00; font-weight: 700 }
.brass { fill: var(--gold) }

.brick { fill: #141326 }
.pavement { fill: #191a2e }
.doorway { fill: color-mix(in srgb, var(--room) 40%, #000); stroke: var(--room); stroke-width: 2 }
.exit { fill: #7dffb0; font-size: 11px; font-weight: 700; letter-spacing: 0.12em }

.guest { cursor: grab; pointer-events: none }
.handle { fill: transparent; pointer-events: all }
.guest[data-standing="spotted"] { --mood: var(--spotlight) }
.guest[data-standing="outside"] { --mood: #8b8fae; cursor: pointer }
.spotlight { animation: appear 1.3s; pointer-events: none }
.spotlight ellipse { fill: var(--spotlight); opacity: 0.4 }

.tag {
  fill: #d9cdf3;
  stroke: #140b26;
  stroke-width: 3;
  stroke-linejoin: round;
  paint-order: stroke;
  pointer-events: none;
  animation: appear 1.3s;
}
.tag[data-standing="spotted"] { fill: var(--spotlight); font-weight: 700 }
.tag[data-standing="on_rope"] { fill: #fff; font-weight: 700 }

/* What belongs to a new beat waits for the gliding to end. */
@keyframes appear { from, 60% { opacity: 0 } }

/* A drag can't wait for it. */
.dragging :is(.walker, .rope, .middle, .carpet) { transition-duration: 0.08s }
.dragging :is(.tag, .spotlight) { animation-duration: 0s }
.dragging .guest { cursor: grabbing }
