.appendix {
  display: grid;
  grid-template-columns: minmax(0, 1fr);
  gap: 0.6rem;
  max-width: 62rem;
  margin: 5rem auto 0;
  padding: 0 var(--gutter);
}

.balance { max-width: 42rem; margin-bottom: 0.75rem; color: var(--prose); font: 1.15rem / 1.5 var(--font-story) }
strong { color: white }

/* On a phone the table is sorted by a menu, which wouldn't otherwise show that it has the focus. */
.appendix :global(select:focus-visible) { outline-color: var(--ring) }
