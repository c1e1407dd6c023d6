.coat { fill: currentColor; stroke: var(--night); stroke-width: 2; paint-order: stroke }
.face { fill: color-mix(in srgb, currentColor 25%, white) }
.eyes { stroke: var(--night); stroke-width: 1.6; stroke-linecap: round }
.shovel { fill: #8c86b8; stroke: #4b4578; stroke-width: 2.5; stroke-linecap: round }
