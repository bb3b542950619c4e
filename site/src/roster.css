svg { flex: none; width: 1.6rem; height: 2.4rem; stroke: var(--ink); stroke-width: 2.5; stroke-linecap: round; stroke-linejoin: round }
small::first-letter { text-transform: uppercase }
