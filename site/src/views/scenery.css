path, stop { transition: fill 1.6s, stop-color 1.6s }

.zenith { stop-color: #aeb4bd }
.horizon { stop-color: #eceef0 }
.far-hill { fill: #d0d3d8 }
.far-wall { fill: #c0c3c8 }
.far-roof, .cypress { fill: #a6aab1 }
.terrace-1 { fill: #e6e7e8 }
.terrace-2 { fill: #dcdddf }
.terrace-3 { fill: #d2d4d6 }
.terrace-4 { fill: #c8cacd }
.street { fill: #8a8e96 }
.curb { stroke: #73777f; stroke-width: 4 }
.cobbles { stroke: #979ba3; stroke-width: 7; stroke-linecap: round; stroke-dasharray: 20 12 }

.tint-0 { --tint: #f08a84 }
.tint-1 { --tint: #f8b470 }
.tint-2 { --tint: #fbe27e }
.tint-3 { --tint: #94d69a }
.tint-4 { --tint: #84b0f0 }
.tint-5 { --tint: #bb96dc }

.rainbow { opacity: 0; transition: opacity 1.6s }
.rainbow circle { fill: none; stroke: var(--tint); stroke-width: 11.5 }

.sunny .rainbow { opacity: 0.85 }
.sunny .zenith { stop-color: #8fcdf5 }
.sunny .horizon { stop-color: #fff4d9 }
.sunny .far-hill { fill: #b4d8c4 }
.sunny .far-wall { fill: var(--tint) }
.sunny .far-roof { fill: #b9705a }
.sunny .cypress { fill: #5f9a6a }
.sunny .terrace-1 { fill: #e6f0c4 }
.sunny .terrace-2 { fill: #d7e9b3 }
.sunny .terrace-3 { fill: #c6e0a5 }
.sunny .terrace-4 { fill: #b5d69a }
