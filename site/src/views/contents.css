.aiming { cursor: copy; }
.ghostly { opacity: 0.8; }
.halo { fill: none; stroke: var(--glow); stroke-width: 1.5; }
.refused .halo { fill: rgb(255 40 30 / 0.35); stroke: #ff7b6e; }

text {
  fill: #fff6dd;
  stroke: #1d1108;
  stroke-width: 5;
  stroke-linejoin: round;
  paint-order: stroke;
  font-size: 14px;
  font-weight: 600;
  text-anchor: middle;
}

.lifted { opacity: 0.25; }
.linked { stroke: rgb(255 224 138 / 0.14); stroke-width: 12; }
.node { stroke: var(--glow); stroke-opacity: 0.7; stroke-dasharray: 3 2; }
.fraction { fill: var(--glow); stroke-width: 3; font-size: 19px; font-weight: 400; }

.buzzing { filter: drop-shadow(0 0 5px #fff); }

@media (prefers-reduced-motion: no-preference) {
  .buzzing { animation: buzz 0.035s infinite alternate; }
}

@keyframes buzz {
  from { translate: -1px 1.5px; }
  to { translate: 1px -1.5px; }
}
