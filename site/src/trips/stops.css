.stop { display: flex; flex: 1; gap: 0.5rem; align-items: center; min-width: 0; }
.stop > div { flex: 1; min-width: 0; line-height: 1.25; overflow-wrap: anywhere; }
.stop small { display: block; color: var(--muted-foreground); }
.stop .input { flex: none; width: 4.6rem; }
.stop input { min-width: 0; text-align: right; }
