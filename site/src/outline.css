.outline { container-type: inline-size; overflow-x: auto }

/* The outline scrolls sideways, so that no indent or badge pushes a name or a figure out of its row. */
.outline > :global(*) { min-width: calc(var(--extra-width) + var(--row-width, 35rem)) }
.outline :global([role=treeitem]) { height: 2.5rem }
.outline-head, .tube-line { display: flex; align-items: center; gap: 0.5rem }
.tube-line { width: 100% }

.outline-head {
  padding: 0 0.5rem 0.4rem;
  margin-bottom: 0.3rem;
  border-bottom: 1px solid var(--border);
  color: var(--muted-foreground);
  font-size: 0.8rem;
}

.name { display: flex; flex: 1; align-items: center; gap: 0.5rem; min-width: 0 }
.label { overflow: hidden; font-weight: 500; text-overflow: ellipsis; white-space: nowrap }

/* Where there's little room, a badge gives up its words before the name does. */
.badge { flex: 0 1000 auto; justify-content: start; min-width: 1.75rem }
.badge :global(svg) { flex: none }
.badge span { overflow: hidden; text-overflow: ellipsis }

.figure {
  flex: none;
  min-width: 4.7rem;
  font-variant-numeric: tabular-nums;
  text-align: end;
  white-space: nowrap;
}

.make { font-weight: 650 }
.needed, .error { color: var(--muted-foreground) }

@container (width < 42rem) {
  .outline > :global(*) { --row-width: 16rem }
  .optional { display: none }
  .figure { min-width: 3.6rem }
}
