.puncher { display: flex; flex-wrap: wrap; align-items: center; gap: 0.3rem 1rem; margin-bottom: 0.5rem; }
p { flex: 1 0 17rem; margin: 0; color: var(--muted-foreground); }
label { display: flex; align-items: center; gap: 0.5rem; white-space: nowrap; }
label span { min-width: 4.2rem; }
input { width: 6.5rem; }
.segmented { background: rgb(90 60 20 / 0.12); }

/* These are small copies of the holes, so they're also the key to the roll. */
.sample { width: 0.6rem; height: 0.85rem; border-radius: 0.5rem; background: var(--hole); }
.full { width: 1.2rem; border-radius: 0.15rem; }
.soft { width: 1.2rem; background: var(--soft-hole); box-shadow: inset 0 0 0 2px var(--soft-rim); }
