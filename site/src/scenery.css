.wall-top { stop-color: #120823 }
.wall-bottom { stop-color: color-mix(in srgb, var(--room) 30%, #1c0d36) }
.boards { fill: #150c28 }
.list-title { fill: var(--foreground); font-size: 14px }
.sign {
  font: italic 24px var(--font-heading);
  text-anchor: end;
  fill: #fff;
  filter: drop-shadow(0 0 2px var(--room)) drop-shadow(0 0 9px var(--room));
}

.center-line { stroke: #ffffff70; stroke-dasharray: 3 5 }
.rays { fill: #ffffff0e }
.chain { stroke: #9a8cbd }
.ball { fill: #d9d2ee; filter: drop-shadow(0 0 9px #ffffffa0) }
.facets { fill: none; stroke: #6d5f96; stroke-width: 0.9 }

.brick { fill: #141326 }
.pavement { fill: #191a2e }
.doorway { fill: color-mix(in srgb, var(--room) 40%, #000); stroke: var(--room); stroke-width: 2 }
.exit { text-anchor: middle; fill: #7dffb0; font-size: 11px; font-weight: 700; letter-spacing: 0.12em }
