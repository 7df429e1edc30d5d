path, circle { fill: none; stroke-linecap: round }

.shadow { stroke: #0002; stroke-width: 19; translate: 2px 5px }
.rim, .bridge-rim { stroke: var(--ink); stroke-width: 19 }
.trough, .bridge { stroke: #fbfbfa; stroke-width: 15 }
.bridge-rim { stroke-linecap: butt; stroke-dasharray: 0 2.5 5 10 }
.bridge { stroke-linecap: butt; stroke-dasharray: 0 2 6 10 }

.ring { stroke: var(--ink); stroke-width: 2; fill: #fff6 }
.string { stroke: var(--ink); stroke-width: 2; stroke-dasharray: 1 6 }
.doomed { stroke: #30343fbb; stroke-width: 19 }
.cross { stroke: #fff; stroke-width: 2.5 }
