path, circle { fill: none; stroke-linecap: round }

.shadow { stroke: #0002; stroke-width: 19; translate: 2px 5px }
.rim { stroke: var(--ink); stroke-width: 19 }
.trough { stroke: #fbfbfa; stroke-width: 15 }

.ring { stroke: var(--ink); stroke-width: 2; fill: #fff6 }
.string { stroke: var(--ink); stroke-width: 2; stroke-dasharray: 1 6 }
.doomed { stroke: #30343fbb; stroke-width: 19 }
.cross { stroke: #fff; stroke-width: 2.5 }
