.pedal { display: flex; align-self: start; align-items: center; gap: 0.5rem; width: 10.5rem; cursor: pointer; touch-action: none; user-select: none; }
.pedal span { display: grid; }
.pedal small { color: var(--muted-foreground); }
.pedal svg { width: 2.75rem; filter: drop-shadow(0 5px 3px rgb(0 0 0 / 0.35)); transform-origin: top; transition: 0.12s; }
.brass { fill: var(--brass); stroke: #7d5e20; }
.glint { fill: none; stroke: #fff3c9; stroke-width: 2.5; stroke-linecap: round; }
.pedal[aria-pressed="true"] svg { scale: 1 0.84; filter: brightness(0.8); }
.pedal[aria-pressed="true"] strong { color: var(--primary-text); }

.controls { display: flex; flex-wrap: wrap; justify-content: end; align-items: center; gap: 0.5rem; }
.transport { display: flex; gap: 0.5rem; }
label { display: flex; align-items: center; gap: 0.4rem; margin-right: 0.6rem; }
input { width: 6.5rem; }
i { font: italic 700 1.1rem var(--font-heading); }

@media (max-width: 600px) {
  .controls { display: contents; }
  label { justify-self: end; }
  .transport { grid-area: 2 / span 2; justify-content: end; }
  .controls button { padding-inline: 0.5rem; }
  .controls button :global(svg) { display: none; }
}
