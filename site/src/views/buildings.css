path, rect { stroke: var(--ink); stroke-width: 2; stroke-linejoin: round; stroke-linecap: round }
text { font-weight: 700; text-anchor: middle; dominant-baseline: central }

.cloud path { fill: var(--pigment) }
.cloud text { fill: var(--on-pigment); font-size: 26px }
.cloud .gleam { fill: none; stroke: #fff8; stroke-width: 4 }
.cloud .drips { stroke: var(--pigment); stroke-width: 4 }

.wall { fill: rgb(176 178 182) }
.paint {
  stroke: none;
  transform-box: fill-box;
  transform-origin: top;
  transition: fill 0.3s, scale 0.7s ease-out;
}
.dry .paint { scale: 1 0 }
.window, .roof { transition: fill 0.7s }
.window { fill: #e4e7eb }
.satisfied .window { fill: #fff3b8 }
.satisfied .roof { fill: #8f4a38 }
.roof { fill: #575c68 }
.funnel { fill: #f4f5f6 }
.minimum { fill: #fff; font-size: 18px }
.sign rect { fill: #fffdf7 }
.sign.pure rect { fill: var(--pigment) }
.sign text { fill: var(--on-pigment); font-size: 19px }
.cloud, .sign.pure { --shape-fill: var(--on-pigment); --shape-edge: none }

.mark circle { fill: var(--ink); stroke: #fff; stroke-width: 2 }
.mark path { fill: none; stroke: #fff; stroke-width: 3 }
.satisfied .mark circle { fill: #1f8a47 }

.shaft { fill: #8e8482 }
.cap { fill: #6a6160 }
.bricks { stroke: #aaa09d; stroke-width: 10; stroke-linecap: butt; stroke-dasharray: 4 14 }
.smoke { fill: #8b8f97; opacity: 0 }

.drain rect { fill: #3d414b }
.drain path { stroke: #b4b8c0; stroke-width: 2.5 }

@media (prefers-reduced-motion: no-preference) {
  .puff { animation: bob 3s ease-in-out infinite alternate }
  .yellow .puff { animation-delay: -1s }
  .blue .puff { animation-delay: -2s }
  .mark { animation: pop 0.4s cubic-bezier(0.3, 1.8, 0.6, 1) }
  .smoke { animation: smoke 4s linear infinite }
  .smoke.later { animation-delay: -2s }
}

@keyframes bob { to { translate: 0 -4px } }
@keyframes smoke { 20% { opacity: 0.45 } to { translate: 16px -10px; scale: 1.6 } }
@keyframes pop { from { scale: 0 } }
