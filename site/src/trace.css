.trace { overflow: clip; border: 1px solid var(--rule); border-radius: 14px; background: var(--sky) }
svg { display: block; width: 100%; max-height: max(14rem, 100vh - 26rem); overflow: visible }

/* The line keeps its height as its words change, so that nothing moves under the pointer. */
.now { position: relative; height: 3.6rem; padding: 0.7rem 1rem 0; font: 1.05rem / 1.3 var(--font-story) }
time { color: var(--official); font-weight: 700 }

.leg { fill: none; stroke: currentColor; stroke-width: 2; stroke-opacity: 0.85 }
.traveller { fill: white; filter: drop-shadow(0 0 2px white) }

@media (width < 40rem) { .now { height: 4.4rem; font-size: 0.95rem } }
