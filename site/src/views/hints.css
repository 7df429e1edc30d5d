.outline { fill: none; stroke: #30343f59; stroke-width: 13; stroke-dasharray: 7 5 }
.hint { stroke: #c98a00 }

.unwanted { stroke: #e0189e; stroke-width: 31; stroke-linecap: round }
.strike circle { fill: #9c0c6d; stroke: #fff; stroke-width: 2 }
.strike path { stroke: #fff; stroke-width: 3.5; stroke-linecap: round }

.fall { stroke: var(--pigment); stroke-width: 7; stroke-linecap: round; stroke-dasharray: 5 22; opacity: 0.6 }
.finger { fill: #fffc; stroke: var(--ink); stroke-width: 2 }
text { fill: var(--ink); font: italic 700 22px var(--font-heading); text-anchor: middle }

@media (prefers-reduced-motion: no-preference) {
  .finger { animation: first-stroke 3s ease-in-out infinite }
  .fall { animation: first-fall 3s linear infinite, drip 0.25s linear infinite }
}

@keyframes first-stroke {
  0% { opacity: 0; scale: 1.6 }
  15% { opacity: 1; scale: 1; translate: 0 0 }
  40% { opacity: 1; scale: 1; translate: 80px 54px }
  50%, 100% { opacity: 0; scale: 1.6; translate: 80px 54px }
}

/* The rain only falls once the finger has let go. */
@keyframes first-fall {
  0%, 42% { opacity: 0 }
  50%, 92% { opacity: 0.6 }
  100% { opacity: 0 }
}

@keyframes drip { to { translate: 0 27px } }
