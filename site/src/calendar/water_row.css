.row-head { line-height: 1.25; }
strong { display: flex; gap: 0.4rem; align-items: center; }
strong > :global(svg) { flex: none; color: var(--water); }
small { color: var(--muted-foreground); }

.cells { display: flex; min-height: 3.2rem; }

.depth {
  position: relative;
  display: grid;
  flex: 1 1 0;
  min-width: 0;
  place-items: center;
  font-size: 0.85rem;
  font-variant-numeric: tabular-nums;
}

.level {
  position: absolute;
  inset: auto 0 0;
  z-index: -1;
  background: color-mix(in srgb, var(--water) 28%, transparent);
}

/* The sand has a dot for each boat that can't cross. */
.grounded {
  position: absolute;
  inset: auto 0 0;
  display: flex;
  gap: 2px;
  align-items: center;
  justify-content: center;
  height: 10px;
  overflow: hidden;
}

.grounded:has(i) { background: var(--sand); }
.grounded i { width: 6px; height: 6px; border-radius: 50%; background: var(--boat); }
