.trouble {
  --tone: var(--bad);
  display: grid;
  gap: 0.5rem;
  margin: 0;
  padding: 0.75rem;
  border-radius: var(--radius);
  background: color-mix(in srgb, var(--tone) 9%, var(--card));
  font-size: 0.9rem;
}

.mild { --tone: var(--doubtful) }
p { margin: 0 }
.problem { display: flex; gap: 0.5rem; color: var(--tone); font-weight: 500 }
.problem :global(svg) { flex: none; margin-top: 0.15em }

.remedy {
  display: flex;
  align-items: center;
  gap: 0.7rem;
  padding: 0.55rem 0.7rem;
  border: 1px solid var(--border);
  border-radius: calc(var(--radius) - 3px);
  background: var(--card);
  text-align: start;
  white-space: normal;
}

.remedy:hover { border-color: var(--primary) }
.remedy :global(svg) { flex: none; color: var(--primary-text) }
.remedy span { display: grid; flex: 1; overflow-wrap: anywhere }
.remedy small { color: var(--muted-foreground) }
