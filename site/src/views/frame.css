.grain { stroke: rgb(20 8 0 / 0.2); }
.bridge, .bridge-shadow { fill: none; stroke-width: 20; stroke-linecap: round; stroke-linejoin: round; }
.bridge { stroke: #c9955a; }
.bridge-shadow { stroke: rgb(0 0 0 / 0.35); }
.well { fill: #140c07; }
.felt { fill: #8f1d26; }
.case { fill: none; stroke: var(--lacquer); stroke-width: 24; }
.gloss { fill: none; stroke: rgb(255 255 255 / 0.16); stroke-width: 2; }
.tail { stroke: #5d5443; }
.pin { fill: #2b2f36; stroke: #e9e2cf; stroke-width: 0.8; }
.gridline { stroke: rgb(255 230 180 / 0.12); stroke-dasharray: 2 6; }
text { fill: #2e2007; font-size: 11px; font-weight: 600; text-anchor: middle; }
