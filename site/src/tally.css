.tally {
  --size: clamp(1.4rem, min(3.4vw, 5.5vh), 3.4rem);
  position: relative;
  z-index: 1;
  display: grid;
  grid-template-columns: repeat(3, minmax(6.3rem, calc(var(--size) * 4.4)));
  justify-content: center;
  gap: 0;
  margin: 0;
  padding: calc(var(--size) * 0.4) 13% 0 0;
  text-align: center;
  white-space: nowrap;
}

dt, dd { margin: 0; color: var(--faint); font-size: max(0.72rem, var(--size) * 0.32); line-height: 1.3 }
dt { font-weight: 600 }

.amount {
  position: relative;
  color: var(--snow);
  font-size: var(--size);
  font-weight: 700;
  font-variant-numeric: tabular-nums;
  line-height: 1.15;
}

.official .amount { color: var(--official); text-shadow: 0 0 0.6em #ffa53d99 }

.amount::before { position: absolute; left: 0; translate: -50%; color: var(--faint); font-weight: 300 }
.gap .amount::before { content: "+" }
.minus .amount::before { content: "−" }
.official .amount::before { content: "=" }
