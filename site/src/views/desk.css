.desk { display: grid; align-items: start; gap: 1.5rem 3rem; max-width: 66rem; margin: 3.5rem auto 0; }
.errands { display: grid; gap: 0.8rem; }
.buttons { display: grid; grid-template-columns: 1fr 1fr; gap: 0.5rem; }
p { margin: 0; color: var(--muted-foreground); }

@media screen and (min-width: 900px) {
  .desk { grid-template-columns: 17rem minmax(0, 1fr); }
  .errands { position: sticky; top: 1.5rem; }
}

@media print {
  .desk { display: block; margin: 0; }
  .errands { display: none; }
}
