.pitch { fill: #030208; stroke: #7a70b8; stroke-width: 1.2 }
.stream { stroke: #030208; stroke-width: 11; filter: drop-shadow(0 0 2px #b79bff) }
.kettle { fill: #c4763f; stroke: #ffd9a0; stroke-width: 2 }

.convict { fill: currentColor }
.convict text { font: italic calc(var(--chart-text) * 1.4) var(--font-story); text-anchor: middle }
.legs { stroke: currentColor; stroke-width: 4; stroke-linecap: round }
.face { fill: color-mix(in srgb, currentColor 25%, white); stroke: var(--night) }
.scowl { fill: none; stroke: var(--night); stroke-linecap: round }
