@import "stet/look";

@palette { color: #b79bff }

:root {
  color-scheme: dark;
  --night: #080618;
  --snow: #f4f6ff;
  --real-snow: #7779b3;
  --prose: #d9d6f2;
  --faint: #a9a5cc;
  --official: #ffd9a0;
  --rule: #ffffff22;
  --sky: linear-gradient(#070618, #17113f 45%, #46205c 85%);
  --zenith: #232c66;
  --dawn: linear-gradient(var(--zenith), #3b3b80 36%, #744880 56%, #c46c68 70%, #f5ab78 80%);
  --gutter: clamp(1rem, 3vw, 4rem);
  --chart-text: 19px;
  --font-story: "Iowan Old Style", "Palatino Linotype", Palatino, Georgia, "Liberation Serif", serif;
  --font-sans: "Avenir Next", "Segoe UI", Helvetica, Arial, sans-serif;
}

/* A phone shrinks the pictures, so their labels start larger. The room that's set aside for words in
   labels.stet, and for the gauge's ticks in layout.stet, must match this size. */
@media (width < 40rem) { :root { --chart-text: 29px } }

/* The look's controls and table take the colours of the night. */
:root, main.dark { --background: var(--night); --card: var(--night) }

main.dark {
  --muted: #1a1540;
  --accent: #352c75;
  --secondary: #27205a;
  --muted-foreground: var(--faint);
  --border: var(--rule);
}

html, body, main.dark { background: var(--night); color: var(--snow) }
main { overflow-x: clip }
h1, h2, h3, p { margin: 0 }
h1, h2, h3 { font-family: var(--font-story); font-weight: 700 }
svg text { font-variant-numeric: tabular-nums }

.kicker {
  color: var(--official);
  font-size: 0.75rem;
  font-weight: 600;
  letter-spacing: 0.14em;
  text-transform: uppercase;
}

/* The heading of each section after the story. */
.section-title { font-size: 2rem; line-height: 1.1 }

/* A fieldset with no frame, whose legend is a hint. */
.choice-group { display: block; min-width: 0; margin: 0; padding: 0; border: 0 }
.choice-group legend { margin-bottom: 0.4rem; padding: 0; color: var(--faint); font-size: 0.875rem; font-weight: 400 }

/* The box around a chapter's caption, and around the appeal's ruling. */
.text-panel {
  display: grid;
  gap: 0.65rem;
  padding: 1.4rem 1.5rem;
  border: 1px solid var(--rule);
  border-radius: 14px;
  background: rgb(12 9 34 / var(--panel-opacity, 1));
}

/* labels.stet sets aside room for these words, and must match their size, weight and outline. */
.chart-label {
  fill: currentColor;
  font-size: var(--chart-text);
  font-weight: 600;
  text-anchor: middle;
  paint-order: stroke;
  stroke: #130f2e;
  stroke-width: 5;
  stroke-linejoin: round;
}

/* Each shop has one colour, which its sign, its arcs and its share of the total all use. */
.neon-0 { color: #4fe3ff }
.neon-1 { color: #ffa53d }
.neon-2 { color: #ff5fa8 }
.neon-3 { color: #8d9dff }
.neon-4 { color: #f5ee55 }
.neon-5 { color: #4df5a6 }
.neon-6 { color: #dc7dff }

/* Neon and snow can't be seen on white, and their colours mean something. So in a high-contrast
   theme each picture keeps its colours, on a plain night sky. */
@media (forced-colors: active) {
  main .own-colours {
    --rule: #77739c;
    --dawn: none;
    forced-color-adjust: none;
    background: var(--night);
    color: var(--snow);
  }
}
