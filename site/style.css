@import "stet/look";

@palette { color: #ee5a3c; gray: warm }

/* The page goes by the time of day in the courtyard, and not by the device's dark mode. */
:root {
  color-scheme: only light;
  --font-sans: "Chalkboard SE", "Comic Neue", "Comic Sans MS", ui-rounded, sans-serif;
  --ink: #2b2233;
  --paper: #fff8e7;
  --text: var(--ink);
  --soft-text: #675c6e;
  --tile: #fffffb;
  --marker: #d9401f;
  --highlight: #ffe680;
  --wobbly: 18px 7px 16px 8px / 8px 16px 7px 18px;
}

main {
  display: grid;
  grid-template: "stage title" auto "stage notes" minmax(0, 1fr) "narrator notes" auto / minmax(0, 1fr) 22rem;
  gap: 0.75rem 1.1rem;
  height: 100dvh;
  min-height: 26rem;
  padding: 0.9rem;
  color: var(--text);
  background: var(--paper);
  transition: background-color 0.6s, color 0.6s;
}

main.night {
  --paper: #1e2148;
  --text: #fff3d1;
  --soft-text: #c3c2e4;
  --tile: #2c3166;
  --marker: #ffd84d;
}

button {
  height: auto;
  min-height: 2.75rem;
  padding: 0.3rem 0.9rem;
  border: 3px solid;
  border-radius: var(--wobbly);
  color: var(--text);
  background: var(--tile);
  font-size: 1rem;
  font-weight: 700;
  transition: rotate 0.15s;
}

button:hover:enabled { rotate: -1deg }
button.primary { color: var(--ink); background: #f7c22f }

.lettered {
  display: block;
  height: 1em;
  max-width: 100%;
  fill: none;
  stroke: currentColor;
  stroke-width: 1.6;
  stroke-linecap: round;
  stroke-linejoin: round;
}

main > header { grid-area: title }
h1 { display: grid; justify-items: start; gap: 0.1em; margin: 0.3rem 0; font-size: 2.1rem; rotate: -2deg }
h1 .lettered:last-child { color: var(--marker) }

.theater { display: contents }

.stage {
  grid-area: stage;
  position: relative;
  overflow: hidden;
  border: 4px solid var(--text);
  border-radius: var(--wobbly);
}

.stage:has(canvas:focus-visible) { outline: 3px solid var(--marker); outline-offset: 2px }
.stage canvas { position: absolute; width: 100%; height: 100%; touch-action: none; cursor: grab }
.stage canvas.pointing { cursor: pointer }
.follow { position: absolute; left: 0.6rem; bottom: 0.6rem; margin: 0; font-size: 0.85rem }

p.follow {
  padding: 0.1rem 0.5rem;
  border-radius: var(--wobbly);
  color: var(--soft-text);
  background: var(--paper);
  pointer-events: none;
}

aside { grid-area: notes; display: flex; flex-direction: column; gap: 0.5rem; outline: none }
h2 { display: flex; margin: 0; font-size: 1.2rem }

/* The diary by day and the blocks by night are both lists of wide buttons. */
.tiles { display: grid; gap: 0.45rem; margin: 0 -4px; padding: 4px; overflow-y: auto; list-style: none }
.tiles li { margin: 0 }
.tiles button { display: flex; gap: 0.7rem; width: 100%; min-height: 3.7rem; padding-inline: 0.7rem; text-align: start; white-space: normal }
.tiles .words { display: grid; flex: 1; line-height: 1.25 }
.tiles small { color: var(--soft-text); font-size: 0.85rem; font-weight: 400 }
.tiles .lit { --soft-text: var(--ink); color: var(--ink); background: var(--highlight) }

/* The diary's lines close up as knock-ons are added, so that all ten fit beside the picture. */
.tiles.diary { grid-auto-rows: minmax(min-content, 3.7rem) }
.tiles.diary button { height: 100%; min-height: 2.75rem; padding-block: 0 }

.hint { display: flex; align-items: center; gap: 0.5rem; margin: auto 0 0; font-size: 0.95rem; font-style: italic; line-height: 1.3 }
.hint svg { flex: none; fill: #f0588a }
.extras { display: flex; gap: 0.5rem }
.extras > :first-child { flex: 1 }

@media (max-width: 56rem) {
  main {
    grid-template: "title" auto "theater" auto "notes" 1fr / minmax(0, 1fr);
    gap: 0.35rem;
    height: auto;
    min-height: 100dvh;
    padding: 0.6rem;
  }

  h1 { font-size: 1.25rem }

  /* The picture leaves 21rem for the caption, its buttons and the list's two tallest lines. */
  :root { --stage-height: min(100vw, 62svh, max(100svh - 21rem, 40svh)) }

  /* The picture, the caption and its buttons stay in sight, and the list slides under them. */
  .theater {
    grid-area: theater;
    position: sticky;
    top: 0;
    z-index: 1;
    display: grid;
    grid-template: "stage" var(--stage-height) "narrator" auto / minmax(0, 1fr);
    gap: 0.4rem;
    margin-inline: -0.6rem;
    padding: 0.4rem 0.6rem;
    background: inherit;
  }

  aside button { scroll-margin-top: calc(var(--stage-height) + 10rem) }
}

/* A phone on its side gives the picture its whole height, and only the list scrolls. */
@media (max-height: 30rem) and (orientation: landscape) {
  main {
    grid-template: "stage title" auto "stage narrator" auto "stage notes" minmax(0, 1fr) / minmax(0, 1fr) min(20rem, 45vw);
    gap: 0.4rem 0.7rem;
    height: 100dvh;
    min-height: 0;
    padding: 0.5rem;
  }

  h1 { display: flex; gap: 0; margin: 0.2rem 0 0; font-size: 1rem; rotate: -1deg }
  h1 .lettered { min-width: 0 }
  .theater { display: contents }
  aside button { scroll-margin-top: 0 }
  aside { position: relative; margin-inline: -4px; padding: 0 4px 4px; overflow-y: auto }
  aside > * { flex: none }
}
