.bench { max-width: 68rem; margin: 0 auto }

.supplies { display: flex; flex-wrap: wrap; gap: 0.75rem 3rem; margin: 0 }
.supplies dt { color: var(--muted-foreground); font-size: 0.85rem; font-weight: 400 }
.supplies dd { margin: 0; font-size: 1.4rem; font-weight: 650; line-height: 2rem }
.supplies .vessels { flex: 1 1 14rem }
.supplies .vessels dd { font-size: 1rem; font-weight: 500 }

.labeled { display: flex; align-items: center; gap: 0.6rem; overflow-wrap: anywhere }
.figure { display: grid; line-height: 1.35 }
.figure small { color: var(--muted-foreground) }

.figure .warnings {
  display: flex;
  gap: 0.3rem;
  max-width: 21rem;
  color: var(--bad);
  font-weight: 500;
}

.warnings :global(svg) { flex: none; margin-top: 0.1em }
.amount { font-variant-numeric: tabular-nums; white-space: nowrap }
.large { min-width: 4.8em; font-size: 1.08rem }
.footnote { margin: 0; color: var(--muted-foreground); font-size: 0.85rem }

.labeled input { flex: none; width: 1.25rem; height: 1.25rem; margin: 0 }
.labeled:has(input) { font-weight: 400 }

.bench :global(tr):has(.made) {
  --row-background: color-mix(in srgb, var(--good) 10%, var(--background));
}

.made strong { text-decoration: line-through }
.again { border: 1px solid var(--border); background: var(--card); white-space: nowrap }
.tally progress { flex: 1; width: auto }

@media screen and (width < 40rem) {
  .supplies { column-gap: 1.5rem }
  :not(.labeled) > .figure { display: flex; align-items: baseline; gap: 0.5rem }
}

/* It's ticked with gloves on. */
@media screen and (any-pointer: coarse) {
  .labeled input { width: 44px; height: 44px }
}

@media print {
  .large { font-size: 1.15em }
  .supplies dd { font-size: 1.1rem; line-height: 1.5rem }
  .supplies .vessels dd { font-size: 0.85rem }
  .tally, .again { display: none }
  .supplies { padding: 0.5rem 0.75rem; column-gap: 2rem }
}
