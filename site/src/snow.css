.feathers { fill: var(--snow); stroke: var(--real-snow); stroke-width: 0.3 }
.flying { fill: color-mix(in srgb, currentColor 45%, white) }

.pile rect { fill: var(--real-snow) }
