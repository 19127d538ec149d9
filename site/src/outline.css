.outline { container-type: inline-size }
.outline :global([role=treeitem]) { height: 2.5rem }
.outline-head, .tube-line { display: flex; align-items: center; gap: 0.5rem }
.tube-line { width: 100% }

.outline-head {
  padding: 0 0.5rem 0.4rem;
  margin-bottom: 0.3rem;
  border-bottom: 1px solid var(--border);
  color: var(--muted-foreground);
  font-size: 0.8rem;
}

.name { display: flex; flex: 1; align-items: center; gap: 0.5rem; min-width: 0 }
.label { overflow: hidden; font-weight: 500; text-overflow: ellipsis; white-space: nowrap }
.flag { flex: none }

.figure {
  flex: none;
  min-width: 4.7rem;
  font-variant-numeric: tabular-nums;
  text-align: end;
  white-space: nowrap;
}

.make { font-weight: 650 }
.needed, .error { color: var(--muted-foreground) }

@container (width < 46rem) {
  .flag span { position: absolute; clip-path: inset(50%); width: 1px; overflow: hidden }
}

@container (width < 36rem) {
  .optional { display: none }
  .figure { min-width: 3.6rem }
}
