.string { fill: none; stroke: #b9bcbd; stroke-width: 1.3; stroke-linejoin: round; transition: stroke 0.5s; }
.copper { stroke: #d08f5e; stroke-width: 1.9; }
.missed { stroke-opacity: 0.3; }
.moving { stroke: var(--glow); stroke-opacity: 1; stroke-width: 2; transition: none; }

.hammers { transition: translate 0.12s; }
.shifted { translate: -8px; }
.shank { fill: #8a6238; }
.head { fill: #b9ae96; transition: fill 0.25s, scale 0.25s; }
.raised .head { fill: #fff; scale: 1 1.5; transition: none; }
