.equipment { max-width: 68rem; margin: 0 auto }

.kit-cards {
  display: grid;
  grid-template-columns: repeat(auto-fit, minmax(min(22rem, 100%), 1fr));
  gap: 1.25rem;
}

.kit-cards section { margin: 0 }
ul { outline: none }
li { min-height: 4.3rem; gap: 0.25rem }

.details {
  display: grid;
  flex: 1;
  gap: 0.1rem;
  min-width: 0;
  padding-inline-end: 0.75rem;
  overflow-wrap: anywhere;
}

.range {
  position: relative;
  height: 0.35rem;
  margin-top: 0.15rem;
  border-radius: 1rem;
  background: var(--muted);
}

.range span {
  position: absolute;
  inset-block: 0;
  min-width: 0.35rem;
  border-radius: inherit;
  background: var(--primary);
}

.limit { display: flex; flex-wrap: wrap; align-items: center; gap: 0.5rem 0.75rem }
.limit input { width: 5.5rem }
