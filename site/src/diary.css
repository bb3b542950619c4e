.clock { font-variant-numeric: tabular-nums }
.stamp { padding: 0.1rem 0.5rem; border-radius: var(--wobbly); font-size: 0.8rem; font-weight: 700; white-space: nowrap }
.stamp-ordinary { color: var(--ink); background: #e9e2d2 }
.stamp-mishap { color: var(--ink); background: #ffab4d; rotate: -6deg }
.stamp-better { color: white; background: #d6204b; rotate: 5deg }
