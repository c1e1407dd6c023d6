/* The stage fills the window, behind the captions. In an upright window, story.css puts it above them. */
.stage {
  --stage-height: 100vh;
  position: sticky;
  top: 0;
  display: grid;
  grid-template: auto minmax(0, 1fr) / minmax(0, 1fr);
  height: var(--stage-height);
  padding: 0 0.5rem 0 var(--captions-width);
  overflow: clip;
  background: var(--sky);
}

/* The sum is no wider than the picture, which keeps it clear of the gauge and its badge. At this
   width it leaves the picture 77% of the stage's height, or more. stage.stet sets --picture-aspect,
   which is the picture's width over its height. */
.totals {
  position: relative;
  z-index: 1;
  justify-self: center;
  width: min(100%, var(--stage-height) * 0.77 * var(--picture-aspect));
  container-type: inline-size;
}

.picture { position: relative; width: 100%; height: 100%; overflow: visible }

/* Whatever a chapter isn't about steps back. */
.totals, .routes, .snow { transition: opacity 0.5s }
.at-opening .totals, .at-verdict :is(.routes, .snow), .at-sentence .routes { opacity: 0 }
.at-audit :is(.routes, .snow) { opacity: 0.1 }

@media (forced-colors: active) { .at-audit :is(.routes, .snow) { opacity: 0 } }

/* The opening doesn't give away what the town's snow is made of. */
.at-opening :global(.slice) { color: var(--snow) }

.dawn { position: absolute; inset: 0; background: var(--dawn) }
.drizzle { position: absolute; inset: -400px -10% 0; rotate: 7deg; background: url(/drizzle.svg) }

@media (prefers-reduced-motion: no-preference) {
  .drizzle { animation: drizzle 1.6s linear infinite }
}

@keyframes drizzle { to { transform: translateY(320px) } }
