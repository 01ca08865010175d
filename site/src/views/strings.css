.string { fill: none; stroke: #b9bcbd; stroke-width: 1.3; stroke-linejoin: round; }
.copper { stroke: #d08f5e; stroke-width: 1.9; }
