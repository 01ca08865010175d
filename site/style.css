@import "stet/look";

@palette { color: #8f1d26; gray: warm }

:root {
  --lacquer: #171413;
  --brass: #d9b45f;
  --glow: #ffe08a;
  --hole: #2a1c10;
  --soft-hole: #e4f1fa;
  --soft-rim: #1f5a85;
  --wall: #f1eadc;
  --font-heading: "Iowan Old Style", "Palatino Linotype", Palatino, Georgia, serif;
}

body, main { background: var(--wall); }

/* Where it can, the page narrows until the whole piano and its pedal fit the window's height. */
main { max-width: clamp(1120px, (100dvh - 160px) * 2.02, 1700px); margin: 0 auto; padding: 0 1rem 3rem; }

.masthead { display: flex; flex-wrap: wrap; align-items: center; gap: 0.25rem 1rem; padding: 0.7rem 0; }
.masthead .row { --gap: 0.3rem; }
.masthead > p { flex: 1 0 15rem; margin: 0.4rem 0 0; color: var(--muted-foreground); }
h1 { margin: 0; font-size: 1.9rem; font-style: italic; font-weight: 500; }
h2 { margin: 0; font: italic 500 1.5rem var(--font-heading); }
:where(main) button:not(.plain, .ghost, .primary, [role], .segmented > *, :hover) { background: #fffaf0; box-shadow: 0 0 0 1px rgb(60 35 10 / 0.16); }

/* The picture is in layers, so that the strings can move without the rest being painted again. */
.layers { position: relative; display: grid; user-select: none; }
.layers > svg { grid-area: 1 / 1; width: 100%; will-change: transform; }

.console { display: grid; grid-template-columns: 1fr auto 1fr; align-items: center; gap: 0.75rem 1.5rem; }

.stage { position: relative; }
.scroller { overflow: auto hidden; }
.piano { container-type: inline-size; min-width: 960px; }

/* Toasts go under the masthead, where they cover neither the title nor the button that plays the roll. */
.toasts { --toasts-inset: 4rem auto auto 1rem; }
dialog h2 { margin-bottom: 0.75rem; }
.swipe-hint { display: none; margin: 0 0 0.4rem; color: var(--muted-foreground); font-size: 0.8rem; text-align: center; }

/* Here the tray is above the piano, so they go under that too. */
@media (width < 1120px) {
  .toasts { --toasts-inset: 16rem auto auto 1rem; }
}

@media (max-width: 990px) {
  .swipe-hint { display: block; }
  .console { grid-template-columns: auto 1fr; column-gap: 0; }
  .console > :first-child { grid-area: 2 / span 2; }
}

@media (max-width: 600px) {
  main { padding-inline: 0.5rem; }
  .masthead > p { display: none; }
  .masthead .row { --gap: 0; }
  .console > :first-child { grid-row: 3; }
}

@media print {
  body, main { padding: 0; background: none; }
  main > :not(.desk) { display: none; }
}
