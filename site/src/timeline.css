.timeline { grid-area: chart; margin: 1.25rem 0 0 }

figcaption { display: flex; flex-wrap: wrap; gap: 0.1rem 1.25rem; margin: 0; color: var(--snow); font-size: 0.8rem }
b { flex-basis: 100%; font: 700 1.05rem var(--font-story) }

/* Each night's room is fixed, so that a choice never rewraps the key and moves the chart. */
span { white-space: nowrap }
span:not(.fallen) { width: min(100%, 21.5rem); font-size: min(1em, 3.4vw) }
span::before { content: ""; display: inline-block; width: 1.1rem; margin-right: 0.4rem; border-top: 4px solid; vertical-align: middle }
span.real-night::before { border-top: 2px dashed }
span.fallen::before { border-top: 9px solid var(--real-snow) }

.real-night { color: #9d93e0 }
.retrial { color: var(--official) }

svg { overflow: visible }
.axes { display: block; width: calc(100% - 4rem); height: 11rem; margin: 0.9rem 0 1.5rem 2.5rem }
line { stroke: var(--rule) }
text { fill: var(--faint); font-size: 12px }
.level { text-anchor: end; dominant-baseline: middle }
.hour { text-anchor: middle }
text.fallen, .emergency text { fill: var(--snow); font-weight: 700 }
rect { fill: var(--real-snow) }
.emergency line { stroke: var(--snow) }

polyline { fill: none; stroke: currentColor; stroke-linejoin: round; vector-effect: non-scaling-stroke }
polyline.retrial { stroke-width: 4 }
polyline.real-night { stroke-width: 2; stroke-dasharray: 5 4 }

@media (forced-colors: active) {
  /* A shadow widens the sky, where padding would leave a phone's key too little room. */
  .timeline { display: flow-root; box-shadow: 0 0 0 0.6rem var(--night) }
  .emergency line { stroke-width: 2 }

  /* This shade shows on the retrial's line as well as on the sky. */
  polyline.real-night, span.real-night::before { color: #7568d8 }
}
