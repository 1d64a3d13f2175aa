.map-panel {
  --forest: light-dark(#dde9cb, #17261c);
  --canopy: light-dark(#d2e2bd, #1b2d21);
  display: grid;
  grid-template: minmax(0, 1fr) auto / minmax(0, 1fr);
  overflow: hidden;
  border: 1px solid var(--border);
  border-radius: var(--radius);
  background: var(--card);
}

/* Three grids of dots, whose sizes share no factor, look like scattered treetops. */
.scene {
  position: relative;
  min-height: 0;
  background:
    radial-gradient(circle at 30% 40%, var(--canopy) 7px, transparent 8px) 0 0 / 53px 47px,
    radial-gradient(circle at 70% 60%, var(--canopy) 10px, transparent 11px) 0 0 / 89px 71px,
    radial-gradient(circle at 50% 30%, var(--canopy) 5px, transparent 6px) 0 0 / 37px 61px,
    var(--forest);
}

.scene :global(.zoomable-frame) { background: none; }

.scene::after {
  content: "";
  position: absolute;
  inset: 0;
  background: #141c4d;
  opacity: 0;
  transition: opacity 0.5s;
  pointer-events: none;
}

.scene.night::after { opacity: 0.14; }

.votes-waiting {
  margin: 0;
  padding: 0.3rem 0.9rem 0;
  color: var(--muted-foreground);
  font-size: 0.85rem;
}

.votes-waiting::before {
  content: "";
  display: inline-block;
  width: 9px;
  height: 9px;
  margin-right: 0.5rem;
  rotate: 45deg;
  background: var(--vote);
}

.controls { display: flex; gap: 0.8rem; align-items: center; padding: 0.35rem 0.6rem; }
.controls button { flex: none; width: 5.6rem; }
.controls input { flex: 1; min-width: 0; }

.now {
  display: flex;
  flex: none;
  gap: 0.4rem;
  align-items: center;
  width: 10.4rem;
  font-variant-numeric: tabular-nums;
  font-weight: 600;
  white-space: nowrap;
}

/* On a phone, the slider has a line of its own. */
@media (max-width: 34rem) {
  .controls { flex-wrap: wrap; justify-content: space-between; row-gap: 0.4rem; }
  .controls input { flex-basis: 100%; order: 1; }
}
