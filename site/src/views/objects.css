.emblem { width: var(--emblem-width, 2rem); flex: none; }
.shadow { fill: rgb(0 0 0 / 0.22); }
.body { stroke-linejoin: round; }
.shine { fill: none; stroke: rgb(255 255 255 / 0.55); stroke-width: 2; }

.bolt .body { fill: #9db0bf; stroke: #26323c; stroke-width: 0.8; }
.facet { fill: #e3edf4; stroke: #26323c; stroke-width: 0.6; }
.thread { stroke: #34434f; stroke-width: 11; stroke-dasharray: 0.8 2; }

.rubber .body { fill: #ee6352; stroke: #c23f32; stroke-width: 2; }
.rubber .shine { stroke: #ff9d8d; stroke-linecap: round; }

.paper .body { fill: #fffaf0; stroke: #8f8468; stroke-width: 0.7; }
.staves { fill: none; stroke: #8aa0bd; stroke-width: 0.6; }
