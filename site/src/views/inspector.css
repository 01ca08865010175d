.inspector { display: flex; flex-wrap: wrap; align-items: center; gap: 0.1rem 0.5rem; outline: none; }
p { display: grid; flex: 1 0 15rem; margin: 0; line-height: 1.3; }
small { color: var(--muted-foreground); }
.buttons { display: flex; flex-wrap: wrap; }
.octaves { display: grid; grid-auto-flow: column; grid-template-rows: repeat(12, auto); grid-auto-columns: 4rem; }
.typed { grid-row: span 11; display: grid; align-content: end; padding: 0.4rem; font-weight: 700; overflow: hidden; contain: size; }
.typed small { font-weight: 400; }
