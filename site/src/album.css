.album {
  width: min(66rem, 100vw - 1rem);
  max-width: none;
  height: min(47rem, 100dvh - 1rem);
  max-height: none;
  padding-top: 0;
  border: 4px solid;
  border-radius: var(--wobbly);
  color: var(--text);
  background: var(--paper);
}

/* Close stays in sight, in a bar that's as low as it can be, and the tabs and stories slide under. */
header {
  position: sticky;
  top: 0;
  z-index: 1;
  display: flex;
  flex-wrap: nowrap;
  align-items: center;
  justify-content: space-between;
  margin: 1.25rem -1rem 0.75rem;
  padding: 0.25rem 1rem;
  background: inherit;
}

header button { flex: none }
h2 { min-width: 0; font-size: 1.8rem }
.album :global([role="tablist"]) { flex-wrap: wrap; gap: 0.2rem }
.album :global([role="tab"]) { padding-inline: 0.6rem; border: 0; box-shadow: none; color: var(--text); background: none }
.album :global([role="tab"]), .album :global([role="tabpanel"]) { scroll-margin-top: 3.5rem }
.album :global([aria-selected="true"]) { color: var(--ink); background: var(--highlight) }

ul {
  display: grid;
  grid-template-columns: repeat(auto-fill, minmax(16rem, 1fr));
  gap: 0.8rem 1.2rem;
  margin: 0;
  padding: 0;
  list-style: none;
}

li { margin: 0 }
canvas, .gap { display: grid; width: 100%; aspect-ratio: 8 / 5; border: 3px solid; border-radius: var(--wobbly) }
li:nth-child(odd) canvas { rotate: -1deg }
li:nth-child(even) canvas { rotate: 1deg }
.gap { place-items: center; border-style: dashed; font-size: 4rem; opacity: 0.35 }
p { margin: 0.5rem 0 0; font-size: 0.95rem; line-height: 1.35 }
.clue { color: var(--soft-text) }
.loss { margin: 0 0 0.5rem; color: var(--marker); font-weight: 700 }

/* On a phone's side, this leaves room for the last story below the bar. */
@media (max-height: 30rem) {
  .album { padding-bottom: 0.4rem }
}
