.tracer {
  display: grid;
  grid-template: "header evidence" auto "statement evidence" 1fr / minmax(18rem, 29%) minmax(0, 1fr);
  gap: 1.25rem 2rem;
  max-width: 100rem;
  margin: 5rem auto 0;
  padding: 1.25rem var(--gutter);
}

header { grid-area: header; display: grid; gap: 0.6rem }

.evidence { grid-area: evidence; display: grid; grid-template-columns: minmax(0, 1fr); gap: 0.75rem }
.player { display: flex; gap: 1rem; align-items: center }
.player button { width: 6.5rem }
.player input { flex: 1 }

.statement { grid-area: statement; display: flex; flex-direction: column; gap: 0.75rem }
h3 { font-size: 1.25rem }
.statement p { color: var(--prose); font: 1.05rem / 1.4 var(--font-story) }

/* The diary takes the height that's left beside the picture, and scrolls. */
.diary {
  flex: 1 1 0;
  min-height: 14rem;
  margin: 0;
  padding: 0;
  overflow-y: auto;
  border-block: 1px solid var(--rule);
  font-size: 0.875rem;
}

li { display: grid; grid-template-columns: 4.8rem 1fr; margin: 0; padding: 0.45rem 0 }
li + li { border-top: 1px solid var(--rule) }
time { font-weight: 600 }
.ahead { opacity: 0.55 }

@media (width < 56rem) {
  .tracer { grid-template: "header" "evidence" "statement" / minmax(0, 1fr) }
  .diary { flex: none; min-height: 0; max-height: 20rem }
}
