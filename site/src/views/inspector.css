.inspector { display: flex; flex-wrap: wrap; align-items: center; gap: 0.1rem 0.5rem; outline: none; }
p { display: grid; flex: 1 0 15rem; margin: 0; line-height: 1.3; }
small { color: var(--muted-foreground); }
.buttons { display: flex; flex-wrap: wrap; }
