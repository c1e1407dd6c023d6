.feathers { fill: var(--snow) }
.flying { fill: color-mix(in srgb, currentColor 45%, white) }

.pile rect { fill: #7779b3 }
