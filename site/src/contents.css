.contents {
  display: flex;
  align-items: center;
  gap: 1.1rem;
  margin: 0;
  padding: 0.9rem 0 0;
  border-top: 1px solid var(--border);
}

.contents > div { flex: 1; min-width: 0 }
svg { flex: none; width: 3.7rem; height: auto }
h3 { margin: 0 0 0.4rem; font-size: 1.05rem }
h3 small { color: var(--muted-foreground); font-weight: 400 }

.glass { fill: none; stroke: var(--muted-foreground); stroke-width: 2; stroke-linecap: round }
.lip { stroke-width: 4 }
.shine { stroke: white; stroke-width: 3; stroke-linecap: round; opacity: 0.45 }

.contents { --stripe: color-mix(in srgb, var(--dye) 35%, #6fb4f2) }
.spare { --band: color-mix(in srgb, var(--dye) 35%, var(--card)) }
.own_use { --band: var(--dye) }
.children { --band: repeating-linear-gradient(135deg, var(--dye) 0 3px, var(--stripe) 0 5px) }
.remainder { --band: #7c8698 }
.band { transition: y 0.25s, height 0.25s }
.band:not(.children) { fill: var(--band) }
.stripe { fill: var(--dye) }
.between-stripes { fill: var(--stripe) }

.key {
  flex: none;
  width: 0.7rem;
  height: 0.7rem;
  border-radius: 3px;
  background: var(--band);
  box-shadow: inset 0 0 0 1px #0002;
}

dl {
  display: grid;
  grid-template-columns: minmax(0, 1fr);
  gap: 0.25rem;
  margin: 0;
  font-size: 0.9rem;
}

dl > div { display: flex; justify-content: space-between; gap: 0.75rem }

dt {
  display: flex;
  align-items: baseline;
  gap: 0 0.45rem;
  min-width: 0;
  color: inherit;
  font-weight: 400;
  overflow-wrap: anywhere;
}

dt small { color: var(--muted-foreground) }
dd { margin: 0; font-variant-numeric: tabular-nums; font-weight: 600; white-space: nowrap }

.mixing { padding: 0.6rem 0.75rem; border-radius: var(--radius); background: var(--muted) }
.mixing dt { flex-wrap: wrap }

@media (prefers-reduced-motion: reduce) {
  .band { transition: none }
}
