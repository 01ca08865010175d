.chart { min-width: 0; padding: clamp(1rem, 4vw, 2.5rem); background: #fffdf7; box-shadow: 0 1px 2px rgb(60 35 10 / 0.2), 0 10px 30px rgb(60 35 10 / 0.15); }
.kicker { margin: 0; font-size: 0.72rem; letter-spacing: 0.25em; text-align: center; text-transform: uppercase; }

.title {
  width: 100%;
  height: auto;
  border-color: transparent;
  background: none;
  box-shadow: none;
  font: italic 1.8rem var(--font-heading);
  text-align: center;
}

.title:hover { border-color: var(--border); }
svg { width: 100%; margin: 0.5rem 0 1rem; }
path { stroke: #8d8474; stroke-width: 1.2; }
text { fill: #4b4438; font-size: 19px; text-anchor: middle; }
.chart :global(td) { height: auto; padding-block: 0.2rem; }
.roll-lines { margin-top: 1rem; font: 0.8rem/1.5 monospace; }
.roll-lines > div { padding-left: 2em; text-indent: -2em; break-inside: avoid; }
.footnote { margin: 1rem 0 0; color: var(--muted-foreground); font: italic 0.9rem var(--font-heading); }

/* The note that the piano is empty isn't a row, so it's left out of a copy. */
.chart :global(.table-message) { user-select: none; }

/* A block or a flex box in a cell would break a copied row in two. */
.kind { white-space: nowrap; }
.kind :global(.emblem) { display: inline; margin-right: 0.6rem; vertical-align: middle; }

@media print {
  .chart { padding: 0; background: none; box-shadow: none; }
}
