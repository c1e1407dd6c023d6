.story { --captions-width: clamp(min(21rem, 52vw), 32vw, 34rem) }

/* The captions are pulled up over the stage, which fills the window behind them. */
.chapters {
  position: relative;
  width: var(--captions-width);
  margin-top: -100vh;
  padding: 0 1rem 25vh var(--gutter);
}

.opening { display: grid; gap: 1rem; align-content: center; min-height: 100vh; padding-bottom: 12vh }
.opening a { justify-self: start; margin: -0.75rem 0 0 1.5rem; color: var(--faint); font-size: 0.9rem }

h1 {
  font-size: clamp(2.4rem, min(6vw, 11vh), 6rem);
  font-weight: 700;
  line-height: 0.98;
  text-shadow: 0 0 0.5em #8d9dff99;
}

.lede { font: clamp(1.1rem, 1.7vw, 1.6rem) / 1.45 var(--font-story); color: var(--prose) }
.prompt { color: var(--official); font-size: 1.05rem; font-weight: 600 }
.prompt span { display: inline-block; width: 1.5rem }

@media (prefers-reduced-motion: no-preference) {
  .prompt span { animation: beckon 0.9s ease-in-out infinite alternate }
}

@keyframes beckon { from { translate: 0 -3px } to { translate: 0 4px } }

section { padding-bottom: 2rem }

/* A caption lets a little of the stage show through its panel. */
.caption { --panel-opacity: 0.9; position: sticky; top: max(0.5rem, 50vh - 14rem); transition: opacity 0.4s }
.read .caption { opacity: 0.5 }

h2 { font-size: clamp(1.3rem, 2.1vw, 2.1rem); line-height: 1.15 }
.body { font: clamp(1.02rem, 1.45vw, 1.35rem) / 1.5 var(--font-story); color: var(--prose) }

blockquote { margin: 0.3rem 0 0; padding-left: 0.9rem; border-left: 3px solid currentColor }
blockquote p { font: italic 1.1rem / 1.35 var(--font-story) }
cite { color: var(--faint); font-size: 0.8rem; font-style: normal }

@media (height < 30rem) {
  .opening { gap: 0.75rem; padding-bottom: 0 }
  .caption { gap: 0.3rem; padding: 0.8rem 1rem }
}

/* Smaller type keeps a narrowed caption inside a small window. */
@media (height < 30rem) and (width < 40rem) {
  h1 { font-size: 2rem }
  h2 { font-size: 1.1rem }
  .lede, .body, blockquote p { font-size: 0.9rem; line-height: 1.3 }
}

/* In an upright window, or a small squarish one, the stage takes the top, and the captions slide
   away under it. */
@media (aspect-ratio < 1.15), (width < 50rem) and (aspect-ratio < 1.45) {
  .story { --upright-stage: min(58svh, 80vw + 5.5rem) }
  .story :global(.stage) { --stage-height: var(--upright-stage); z-index: 1; padding: 0; box-shadow: 0 0 8px 6px var(--night) }
  .chapters { width: auto; max-width: 38rem; margin: 0 auto; padding: 0 0.75rem 25vh }
  .opening { min-height: calc(100svh - var(--upright-stage)); gap: 0.75rem; padding: 1rem 0.5rem }
  .opening a { scroll-margin: calc(var(--upright-stage) + 1rem) 0 0.5rem }
  .caption { top: calc(var(--upright-stage) + 0.6rem); gap: 0.35rem; padding: 0.8rem 1rem }
  .body { line-height: 1.4 }
  blockquote p { font-size: 1rem }
}

/* The captions take a high-contrast theme's colours, so they need its paper behind them too. */
@media (forced-colors: active) { .chapters { background: Canvas } }
