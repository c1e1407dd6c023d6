.tally {
  /* The whole sum shrinks with a stage that's too narrow for it. */
  --unit: min(1rem, 4.45cqw);
  --size: clamp(1.4 * var(--unit), min(3.4vw, 5.5vh, 6.5cqw), 3.4rem);
  display: grid;
  grid-template-columns: repeat(3, minmax(calc(6.3 * var(--unit)), calc(var(--size) * 4.4)));
  justify-content: center;
  gap: 0;
  margin: 0;

  /* The share on the right is the gauge's. It must match what lies beyond `ticks_left` in layout.stet. */
  padding: calc(var(--size) * 0.4) 15.5% 0 0;
  text-align: center;
  white-space: nowrap;
}

dt, dl :global(dd) { margin: 0; color: var(--faint); font-size: max(0.72 * var(--unit), var(--size) * 0.32); line-height: 1.3 }
dt { font-weight: 600 }

dl :global(.amount) {
  position: relative;
  color: var(--snow);
  font-size: var(--size);
  font-weight: 700;
  font-variant-numeric: tabular-nums;
  line-height: 1.15;
}

dl :global(.depth) { color: var(--snow); font-size: max(0.85 * var(--unit), var(--size) * 0.42); font-weight: 600; line-height: 1.2 }

.official :global(dd) { color: var(--official) }
.official :global(.amount) { text-shadow: 0 0 0.6em #ffa53d99 }

dl :global(.amount)::before { position: absolute; left: 0; translate: -50%; color: var(--faint); font-weight: 300 }
.gap :global(.amount)::before { content: "+" }
.minus :global(.amount)::before { content: "−" }
.official :global(.amount)::before { content: "=" }
