.suspects { --cell: 24px; display: grid; grid-template-columns: repeat(auto-fill, minmax(var(--cell), 1fr)) }

label { position: relative; display: flex; justify-content: end; align-items: center; gap: 1px; min-height: 0; margin: 0; padding: 0 }
label:has(b) { grid-column: span 2 }
b { color: var(--snow); font-size: 11px }

svg, input { flex: none; width: var(--cell); height: var(--cell) }
svg { border-radius: 50%; fill: currentColor }
input { position: absolute; right: 0; margin: 0; opacity: 0; cursor: pointer }

label:hover svg { background: #ffffff30 }
label:has(:checked) svg { background: var(--snow); fill: var(--night); box-shadow: 0 0 10px white }
label:has(:focus-visible) svg { outline: 2px solid var(--official); outline-offset: 1px }

/* On a small screen the line-up scrolls, so that the picture stays in sight above it. */
@media (width < 56rem) {
  .suspects { --cell: 30px; max-height: 12.2rem; overflow-y: auto }
}

@media (forced-colors: active) { .suspects { box-shadow: 0 0 0 0.25rem var(--night) } }
