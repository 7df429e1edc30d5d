.stream { fill: none; stroke-linecap: round; transition: stroke 0.25s, stroke-width 0.25s }
.ripples { stroke: #fff9; stroke-width: 2; stroke-dasharray: 5 22 }

.falling .body { opacity: 0.35; stroke-linecap: butt }
.falling .ripples { stroke: inherit; stroke-width: inherit; stroke-dasharray: 9 18 }

@media (prefers-reduced-motion: no-preference) {
  .body { stroke-dasharray: 1 2; animation: run 130ms linear }
  .ripples { animation: appear 130ms step-end, ripple 0.4s linear infinite }
  .falling .ripples { animation-duration: 130ms, 0.22s }
}

@keyframes run { from { stroke-dashoffset: 1 } }
@keyframes appear { from { opacity: 0 } }
@keyframes ripple { to { stroke-dashoffset: -27 } }
