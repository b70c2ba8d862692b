.map { display: block; width: 100%; background: var(--water); user-select: none }

.land {
  fill: light-dark(#f7f2e6, #3b3934);
  stroke: light-dark(#5b554955, #14130f99);
  stroke-width: 1.5;
  stroke-linejoin: round;
  transition: fill 0.18s;
}
.land.colored {
  fill: light-dark(
    oklch(calc(0.96 - 0.2 * var(--strength)) calc(0.01 + 0.12 * var(--strength)) var(--hue)),
    oklch(calc(0.33 + 0.19 * var(--strength)) calc(0.01 + 0.12 * var(--strength)) var(--hue))
  );
}
.land.offered { cursor: pointer }
.land.offered:hover { filter: brightness(0.94) saturate(1.6) }
.land.stranded { fill: light-dark(#ffd9d2, #6b2420); stroke: var(--destructive); stroke-width: 2.5 }
.hatched { pointer-events: none }
.stripe { fill: light-dark(#ffffff70, #00000040) }

.bridge { stroke: light-dark(#6b6252, #cfc6b2); stroke-linecap: round; pointer-events: none }

text { fill: light-dark(#26231d, #f6f3ea); font-weight: 600; text-anchor: middle; pointer-events: none }
text.chosen { font-weight: 750 }
text.stranded { fill: light-dark(#9c1c12, #ffe1dc) }
.note { font-size: 0.88em; font-weight: 400; font-variant-numeric: tabular-nums }
.filled-in { font-size: 0.88em; font-style: italic; font-weight: 400 }

text.enlarged { font-weight: 500; letter-spacing: -0.03em }
.enlarged :is(.note, .filled-in) { font-size: 0.8em }
