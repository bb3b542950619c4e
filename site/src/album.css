.album {
  width: min(66rem, 100vw - 1rem);
  max-width: none;
  height: min(47rem, 100dvh - 1rem);
  max-height: none;
  border: 4px solid;
  border-radius: var(--wobbly);
  color: var(--text);
  background: var(--paper);
}

header { display: flex; align-items: center; justify-content: space-between }
h2 { font-size: 1.8rem }
.album :global([role="tablist"]) { flex-wrap: wrap; gap: 0.2rem }
.album :global([role="tab"]) { padding-inline: 0.6rem; border: 0; box-shadow: none; color: var(--text); background: none }
.album :global([aria-selected="true"]) { color: var(--ink); background: var(--highlight) }

ul {
  display: grid;
  grid-template-columns: repeat(auto-fill, minmax(16rem, 1fr));
  gap: 0.8rem 1.2rem;
  margin: 0;
  padding: 0;
  list-style: none;
}

li { margin: 0 }
canvas, .gap { display: grid; width: 100%; aspect-ratio: 8 / 5; border: 3px solid; border-radius: var(--wobbly) }
li:nth-child(odd) canvas { rotate: -1deg }
li:nth-child(even) canvas { rotate: 1deg }
.gap { place-items: center; border-style: dashed; font-size: 4rem; opacity: 0.35 }
p { margin: 0.5rem 0 0; font-size: 0.95rem; line-height: 1.35 }
.clue { color: var(--soft-text) }
.loss { margin: 0; color: var(--marker); font-weight: 700 }
