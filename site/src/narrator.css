/* Its height is fixed, so that the picture doesn't jump when the caption changes. */
.narrator { grid-area: narrator; display: flex; align-items: center; gap: 1rem; height: 5.2rem }
p { flex: 1; margin: 0 0 0 0.3rem; font-size: clamp(0.95rem, 1.5vw, 1.3rem); font-weight: 700; line-height: 1.3 }
.buttons { display: flex; gap: 0.5rem }

/* Where the night's three buttons are short of room, they close up and their words may wrap. */
@media (max-width: 68rem), (max-height: 30rem) and (orientation: landscape) {
  .buttons { gap: 0.4rem; max-width: 55% }
  .buttons button { flex: initial; min-width: 2.75rem; padding: 0 0.5rem; font-size: 0.92rem; line-height: 1.1; white-space: normal }
  .buttons button:first-child { flex: none }
}

@media (max-width: 56rem), (max-height: 30rem) and (orientation: landscape) {
  .narrator { flex-direction: column; align-items: stretch; gap: 0.3rem; height: auto; min-height: 7.2rem }
  .buttons { max-width: none }
  .buttons .primary { flex: auto }
}

@media (max-height: 30rem) and (orientation: landscape) {
  .narrator { min-height: 8.1rem }
}
