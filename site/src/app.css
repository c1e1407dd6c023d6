footer {
  display: grid;
  justify-items: center;
  gap: 1.25rem;
  max-width: 36rem;
  margin: 0 auto;
  padding: 7rem 1rem 6rem;
  text-align: center;
}

p { font: 1.25rem / 1.45 var(--font-story) }
small { color: var(--faint) }

.stamp {
  margin-bottom: 1rem;
  padding: 0.5rem 1.3rem;
  border: 3px solid #ff5fa8;
  border-radius: 12px;
  color: #ffc2de;
  font: 700 1.6rem var(--font-sans);
  text-transform: uppercase;
  filter: drop-shadow(0 0 8px #ff5fa8);
  rotate: -4deg;
}
