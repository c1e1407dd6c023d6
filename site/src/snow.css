.feathers { fill: var(--snow) }
.flying { fill: color-mix(in srgb, currentColor 45%, white) }

.pile rect { fill: #7779b3 }

.pile text {
  fill: var(--snow);
  font-size: var(--chart-text);
  font-weight: 600;
  text-anchor: middle;
  paint-order: stroke;
  stroke: #130f2e;
  stroke-width: 5;
  stroke-linejoin: round;
}
