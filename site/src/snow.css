.feathers { fill: var(--snow); stroke: #7779b3; stroke-width: 0.3 }
.flying { fill: color-mix(in srgb, currentColor 45%, white) }

.pile rect { fill: #7779b3 }
