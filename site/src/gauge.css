.tube { fill: #ffffff0a; stroke: #ffffff30 }

/* The outline keeps a tick readable against the dawn. Its size must match `tick_room` in layout.stet. */
.tick {
  fill: var(--prose);
  font-size: calc(var(--chart-text) * 0.8);
  text-anchor: end;
  dominant-baseline: middle;
  paint-order: stroke;
  stroke: #130f2eb0;
  stroke-width: 3;
  stroke-linejoin: round;
}

.real { fill: var(--snow) }
.real, .share { shape-rendering: crispEdges }

.share { fill: currentColor; transition: fill-opacity 0.4s }
.excused .share { fill-opacity: 0.3 }

.reading rect { fill: var(--night); stroke: var(--official); stroke-width: 1.5 }
.reading text { fill: var(--official); font-size: max(23px, var(--chart-text) * 0.9); font-weight: 700; text-anchor: middle }

@media (forced-colors: active) {
  .tube { stroke: var(--faint); stroke-width: 3 }
  .excused .share { fill-opacity: 0.65 }
}
