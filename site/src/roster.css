svg { flex: none; width: 1.6rem; height: 2.4rem; stroke: var(--ink); stroke-width: 2.5; stroke-linecap: round; stroke-linejoin: round }
small::first-letter { text-transform: uppercase }

/* All six have to fit a short window, and the arrows on the lawn also say what each one sends. */
@media (max-height: 44rem) and (min-width: 56rem) {
  small:has(i) { display: none }
}
