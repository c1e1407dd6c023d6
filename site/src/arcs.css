path { fill: none; stroke: currentColor }

.arc { transition: opacity 0.4s }
.faded { opacity: 0.4 }
.halo { stroke-opacity: 0.08 }
.band { stroke-opacity: 0.62 }
.core, .arrow, .streak { stroke: color-mix(in srgb, currentColor 45%, white) }
.arrow { stroke-width: 2.5; stroke-linecap: round; stroke-linejoin: round }
.streak { stroke-width: 2.5 }

@media (forced-colors: active) { .faded { opacity: 0.65 } }
