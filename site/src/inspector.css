.inspector { display: grid; grid-template-columns: minmax(0, 1fr); gap: 0.9rem; outline: none }
header { display: flex; align-items: center; gap: 0.75rem }

header :global(.swatch) {
  min-width: 2.1rem;
  height: 2.5rem;
  border-radius: 4px 4px 1.1rem 1.1rem;
  font-size: 1rem;
}

hgroup { flex: 1; min-width: 0; overflow-wrap: anywhere }
h2 { margin: 0; font-size: 1.15rem }
hgroup p { margin: 0; font-size: 0.87rem }

@media screen and (width >= 62rem) {
  .inspector { position: sticky; top: 1rem; max-height: calc(100dvh - 2rem); overflow-y: auto }
}
