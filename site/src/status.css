.plan-status {
  --tone: var(--good);
  display: flex;
  align-items: center;
  gap: 0.7rem;
  min-height: 3.4rem;
  padding: 0.5rem 0.6rem 0.5rem 1rem;
  border: 1px solid color-mix(in srgb, var(--tone) 25%, var(--card));
  border-radius: var(--radius);
  background: color-mix(in srgb, var(--tone) 7%, var(--card));
}

.flagged { --tone: var(--bad) }
.plan-status > :global(svg) { flex: none; color: var(--tone) }

p {
  display: flex;
  flex: 1;
  flex-wrap: wrap;
  align-items: baseline;
  gap: 0 0.9rem;
  min-width: 0;
  margin: 0;
}

.link {
  display: block;
  max-width: 12rem;
  overflow: hidden;
  text-overflow: ellipsis;
  white-space: nowrap;
}
