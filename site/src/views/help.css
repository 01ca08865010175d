.help { width: min(42rem, 100% - 2rem); max-width: none; }
h2 { outline: none; }
h3 { margin-bottom: 0.5rem; }
.columns { --column-width: 14rem; }
p { margin-top: 1rem; }
