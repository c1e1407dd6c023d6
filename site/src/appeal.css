.appeal {
  display: grid;
  grid-template:
    "header sum" auto
    "header street" auto
    "shovels street" 1fr
    "savings chart" auto
    "ruling ruling" auto
    / minmax(20rem, 29%) minmax(0, 1fr);
  column-gap: 2rem;
  max-width: 100rem;
  margin: 5rem auto 0;
  padding: 1.25rem var(--gutter);
}

header { grid-area: header; display: grid; gap: 0.6rem; align-content: start; margin-bottom: 0.75rem }
.grounds, .savings { color: var(--prose); font: 1.05rem / 1.4 var(--font-story) }

.sum { grid-area: sum; container-type: inline-size; border-radius: 14px 14px 0 0; background: var(--zenith) }

/* There's no gauge here to leave room for. */
.sum :global(.tally) { padding-right: 0; padding-bottom: 0.3rem }

.shovels { grid-area: shovels }
.rack { display: grid; gap: 0.35rem }

label {
  display: flex;
  gap: 0.5rem;
  align-items: center;
  min-height: 2.5rem;
  margin: 0;
  padding: 0.25rem 0.6rem;
  border: 1px solid var(--rule);
  border-radius: 10px;
  line-height: 1.25;
  cursor: pointer;
}

label:hover { background: #ffffff10 }
label:has(:checked) { border-color: currentColor; background: color-mix(in srgb, currentColor 14%, transparent) }
label:has(:checked) b { text-decoration: line-through }
label span { display: flex; flex: 1; justify-content: space-between; align-items: baseline }
input { flex: none; margin: 0 }
small { color: var(--faint); font-size: 0.8rem }
strong { color: white; font-variant-numeric: tabular-nums }

.savings { grid-area: savings; max-width: 30rem; margin-top: 1rem }
dl { margin: 0 0 1rem }
dl div { display: flex; align-items: baseline; padding: 0.2rem 0 }
dt { flex: 1; color: inherit; font: inherit }

/* A figure's room is fixed, so that a choice never rewraps a line and moves the page. */
dl :global(dd) { flex: 0 0 4rem; margin: 0; color: white; font: 700 1.05rem var(--font-sans); text-align: right; white-space: nowrap }
dl :global(.depth) { min-width: 0; margin-left: 0.25rem; color: inherit; font-size: 0.85rem; font-weight: 400 }
.addend :global(.amount)::before { content: "+ "; color: var(--faint); font-weight: 300 }
.saved { border-top: 1px solid var(--faint) }
.saved dt, .saved :global(dd) { color: var(--official); font-weight: 700 }

.ruling { grid-area: ruling; max-width: 46rem; margin: 2rem auto 0 }
h3 { font-size: 1.6rem; line-height: 1.15 }
.reasons { color: var(--prose); font: 1.15rem / 1.5 var(--font-story) }
.reasons :global(strong) { white-space: nowrap }

/* In one column, the sum stays at the top of the screen while the shovels pass under it. */
@media (width < 56rem), (height < 36rem) {
  .appeal { display: block }
  .sum { position: sticky; top: 0; z-index: 1 }
  .shovels { margin-top: 0.6rem }
  .rack { grid-template-columns: repeat(auto-fill, minmax(min(10.5rem, 48%), 1fr)) }
  label { gap: 0.4rem; min-height: 2.75rem; padding-inline: 0.45rem 0.2rem; font-size: 0.8rem }
  label span { flex-direction: column }
  input { scroll-margin: 9rem 0 1rem }
}
