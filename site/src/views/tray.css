.tray {
  --emblem-width: 4.6rem;
  max-width: 36rem;
  margin: 0 auto 0.75rem;
  padding: 0.45rem;
  border-radius: 0.9rem;
  background: linear-gradient(160deg, #dcb886, #c79a62);
  box-shadow: inset 0 1px #f3dcb8, 0 6px 14px rgb(60 35 10 / 0.3);
  color: #2c1c0b;
  user-select: none;
}

.wells { display: grid; grid-template-columns: repeat(3, 1fr); gap: 0.45rem; }

.well {
  display: grid;
  place-items: center;
  align-content: start;
  padding: 0.45rem 0.6rem;
  border-radius: 0.55rem;
  background: #1f3b31;
  box-shadow: inset 0 3px 8px rgb(0 0 0 / 0.55);
  color: #f6efdf;
  line-height: 1.15;
  text-align: center;
  cursor: grab;
}

.well:hover { background: #284b3e; }
.well[aria-pressed="true"] { background: #2c5545; box-shadow: inset 0 0 0 2px var(--glow); }
strong { font: 600 1.05rem/1.3 var(--font-heading); }
small { max-width: 9rem; color: #c5d6cb; font-size: 0.72rem; }

.rim { display: flex; flex-wrap: wrap; align-items: center; gap: 0.2rem 0.5rem; padding: 0.4rem 0 0 0.3rem; }
.hint { flex: 1 0 auto; font-size: 0.8rem; font-weight: 600; }
label { display: flex; align-items: center; gap: 0.4rem; font-size: 0.8rem; }
label span { width: 3.5rem; white-space: nowrap; }
input { width: 4.5rem; }
.add { min-width: 7.2rem; margin-left: auto; }

.carried {
  --emblem-width: 3.5rem;
  position: fixed;
  z-index: 10;
  display: grid;
  justify-items: center;
  translate: -50% -1rem;
  pointer-events: none;
}

/* With room enough, the tray sits in the curve of the piano's side. */
@media (min-width: 1120px) {
  .tray { --emblem-width: 3.9rem; position: absolute; z-index: 2; right: 0; bottom: calc(80% - 0.8rem); width: 42%; max-width: none; margin: 0; }
  .well { grid-template-columns: auto auto; justify-content: center; column-gap: 0.3rem; }
  small { grid-column: span 2; }
}

@media (max-width: 600px) {
  .tray { --emblem-width: 3.2rem; }
  .well { padding-inline: 0.25rem; }
  .hint { display: none; }
}
