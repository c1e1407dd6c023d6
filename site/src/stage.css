.stage {
  position: sticky;
  top: 0;
  display: grid;
  grid-template: auto minmax(0, 1fr) / minmax(0, 1fr);
  height: 100vh;
  padding: 0 0.5rem 0 var(--captions-width);
  overflow: clip;
  background: var(--sky);
}

.picture { position: relative; width: 100%; height: 100%; overflow: visible }

.drizzle { position: absolute; inset: -400px -10% 0; rotate: 7deg; background: url(/drizzle.svg) }

@media (prefers-reduced-motion: no-preference) {
  .drizzle { animation: drizzle 1.6s linear infinite }
}

@keyframes drizzle { to { transform: translateY(320px) } }

@media (aspect-ratio < 1.15) {
  .stage { z-index: 1; height: var(--upright-stage); padding: 0; box-shadow: 0 0 8px 6px var(--night) }
}
