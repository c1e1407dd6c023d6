text { text-anchor: middle }

.skyline path { fill: #130f2e }
.skyline rect { fill: #ffd98a; opacity: 0.2 }
.skyline .pavement { fill: var(--night); opacity: 1 }

.wall { fill: color-mix(in srgb, currentColor 9%, #0e0b22) }
.ledge { fill: #3a3564 }
.awning { fill: currentColor; opacity: 0.5 }
.pane { fill: currentColor; fill-opacity: 0.1; stroke: currentColor; stroke-opacity: 0.35 }
.knob { fill: currentColor }
.puddle { fill: currentColor; opacity: 0.5; filter: blur(9px) }
.emblem { filter: drop-shadow(0 0 2.5px currentColor) }
.emblem :global(svg) { width: 24px; height: 24px; stroke-width: 1.3 }

.sign { filter: drop-shadow(0 0 7px currentColor) }
.sign rect { fill: #0b0920; stroke: currentColor; stroke-width: 2.5 }
.sign text { fill: color-mix(in srgb, currentColor 45%, white); font-size: 19px; font-weight: 700 }

/* A confiscated sign leaves its outline, and the court pastes a notice over the window. */
.gone { filter: none; opacity: 0.55 }
.gone rect { fill: none; stroke-dasharray: 5 6 }
.seal rect { fill: #f6ead0; stroke: currentColor; stroke-width: 3 }
.seal text { fill: var(--night); font-size: 23px; font-weight: 700 }

.lights { transition: opacity 0.4s }
.unlit .lights { opacity: 0.25 }

.town-hall { color: var(--official) }
.clock circle { fill: #f6ead0; stroke: #3a3564; stroke-width: 3 }
.clock path { stroke: #1b1638; stroke-width: 3; stroke-linecap: round }
.plaque { fill: currentColor; font: 700 16px var(--font-story) }

.figure { fill: currentColor; font-size: 25px; font-weight: 700 }
.unit, .legend { fill: var(--faint); font-size: 14px }
.legend { display: none }

@media (width < 40rem), (height < 30rem) {
  .figure { font-size: 33px; translate: 0 -4px }
  .unit, .legend { display: inline; font-size: 26px; translate: 0 4px }
  .shop .unit { display: none }
  .puddle { opacity: 0.25 }
}

@media (forced-colors: active) { .unlit .lights, .gone { opacity: 0.65 } }
