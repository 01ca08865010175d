.octaves { display: grid; grid-auto-flow: column; grid-template-rows: repeat(12, auto); grid-auto-columns: 4rem; }
.typed { grid-row: span 11; display: grid; align-content: end; padding: 0.4rem; font-weight: 700; overflow: hidden; contain: size; }
.typed small { color: var(--muted-foreground); font-weight: 400; }
