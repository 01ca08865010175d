.play { min-width: 8.4rem; }
.lamp { width: 1.15rem; height: 1.15rem; border-radius: 50%; background: #c4262e; color: #fff; font-size: 0.8rem; font-weight: 700; line-height: 1.15rem; scale: 0.65; }
.record.record[aria-pressed="true"] { background: var(--glow); }
.record[aria-pressed="true"] .lamp { scale: 1.15; }
.pianola { margin-top: 1.25rem; }
header { display: flex; flex-wrap: wrap; align-items: center; gap: 0.3rem 1rem; margin-bottom: 0.5rem; }
header p { flex: 1 0 17rem; margin: 0; color: var(--muted-foreground); }
label { display: flex; align-items: center; gap: 0.5rem; white-space: nowrap; }
input { width: 6.5rem; }
input.length { width: 4.6rem; }

/* The frame keeps its height, so that a new length moves nothing under the pointer. */
.spool { position: relative; box-sizing: content-box; height: 26.5rem; overflow: auto; scroll-padding-top: 2rem; scrollbar-width: thin; border-block: 0.45rem solid #3a2a1c; border-radius: 0.4rem; background: linear-gradient(#dcc89f, #faf1da 7% 94%, #dcc89f); box-shadow: 0 8px 20px rgb(60 35 10 / 0.2); }
.roll { min-width: 960px; padding-bottom: 0.5rem; user-select: none; }

/* These shares are the piano's own, so that each column is under its key. */
.step { display: grid; grid-template-columns: 60fr repeat(25, 48fr) 60fr; color: #6b5b3e; font-size: 0.7rem; line-height: 1.5rem; text-align: center; }
.step:nth-child(4n + 2) { box-shadow: 0 -1px rgb(90 60 20 / 0.25); }
.step > * { min-width: 0; }
.names { position: sticky; top: 0; z-index: 1; background: linear-gradient(#dcc89f, #faf1da); font-weight: 600; line-height: 2rem; }
.playing { background: var(--glow); }

.hole { display: grid; place-items: center; height: 1.5rem; min-height: 0; border-radius: 0; cursor: pointer; }
.hole:focus-visible { outline-offset: -2px; }
.hole::after { content: ""; width: 3px; height: 3px; border-radius: 0.5rem; background: rgb(90 60 20 / 0.3); }
.hole:hover::after, .hole[aria-pressed="true"]::after { width: 0.8rem; height: 1.15rem; }
.hole[aria-pressed="true"]::after { background: var(--hole); box-shadow: 0 1px #fff; }
.playing .hole[aria-pressed="true"]::after { background: #8f1d26; }

/* A marked hole shows its touch. It's square and dark if it's full, and round and pale if it's soft. */
.hole[data-touch]::after { content: attr(data-touch); width: 1.8rem; border-radius: 0.2rem; color: #fff; font-size: 0.7rem; font-weight: 600; line-height: 1.15rem; }
.roll .step .soft[data-touch]::after { border-radius: 1rem; background: var(--soft-hole); box-shadow: inset 0 0 0 2px var(--soft-rim); color: var(--soft-rim); }

.sharp { background: rgb(90 60 20 / 0.07); }

/* A long roll has up to 6,400 holes, and a key would wait for them all to be laid out. */
.long .step:not(.names) { height: 1.5rem; content-visibility: auto; }
