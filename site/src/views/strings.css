.string { fill: none; stroke: #b9bcbd; stroke-width: 1.3; stroke-linejoin: round; }
.copper { stroke: #d08f5e; stroke-width: 1.9; }
.string { transition: stroke 0.5s; }
.moving { stroke: var(--glow); stroke-width: 2; transition: none; }
