.family-map { max-height: 19rem; margin: 0; padding: 0.8rem 0.6rem 0.6rem; overflow: auto }
svg { display: block; width: 100%; min-width: 34rem; height: auto }
text { fill: var(--muted-foreground); font-size: 11px; text-anchor: middle }
.grid { stroke: var(--border) }

.edge path {
  fill: none;
  stroke: color-mix(in srgb, var(--muted-foreground) 55%, var(--card));
  stroke-width: 1.5;
}

.edge text { paint-order: stroke; stroke: var(--card); stroke-width: 4 }
.edge.lit path { stroke: var(--primary-text); stroke-width: 2.5 }
.edge.flagged path { stroke: var(--bad); stroke-dasharray: 5 4 }
.edge.flagged text { fill: var(--bad) }

.node { cursor: pointer }
.node path { fill: var(--dye); stroke: #7c869880 }
.node.flagged path { stroke: var(--bad); stroke-width: 2 }
.node.selected path, .node:hover path { stroke: var(--foreground); stroke-width: 2.5 }
.mark { fill: var(--on-dye); font-weight: 700 }
.name { fill: var(--foreground); font-size: 12px; text-anchor: start }

@media (prefers-reduced-motion: no-preference) {
  .node { transition: transform 0.35s }
  .edge path { transition: d 0.35s }
}
