.handle {
  position: absolute;
  display: grid;
  place-items: center;
  border: 2px solid var(--boat);
  cursor: ew-resize;
  touch-action: none;
  user-select: none;
}

/* This is a larger target than the handle itself, but it gives way to a neighbor's own body. */
.handle::before { content: ""; position: absolute; inset: -7px; }
.handle::after { content: ""; position: absolute; inset: -2px; z-index: 1; }

.handle:hover, .handle.lifted {
  box-shadow: 0 0 0 4px color-mix(in srgb, var(--boat) 25%, transparent);
}

.handle.lifted, .handle:focus-visible { z-index: 1; }

/* At either end of the calendar, a handle stops short, so that it can still be picked up. */
.departure {
  top: 100%;
  left: clamp(13px, var(--x), 100% - 13px);
  width: 26px;
  height: 26px;
  margin: -13px;
  border-radius: 50%;
  color: var(--card);
  background: var(--boat);
}

.departure > :global(svg) { width: 15px; height: 15px; }

.stopover {
  left: min(var(--x), 100% - 10px);
  width: 9px;
  height: 19px;
  margin-top: -9.5px;
  border-radius: 4px;
  background: var(--card);
}

.stopover.late { background: var(--late); }

.bubble {
  position: absolute;
  left: calc(100% + 10px);
  z-index: 2;
  display: none;
  padding: 0.1rem 0.5rem;
  border-radius: 0.3rem;
  color: var(--background);
  background: var(--foreground);
  font-size: 0.85rem;
  white-space: nowrap;
  pointer-events: none;
}

/* A departure's bubble keeps clear of its journey, where there's room. */
.near-end .bubble, .departure:not(.near-start) .bubble { right: calc(100% + 10px); left: auto; }
:is(.lifted, .handle:hover, .handle:focus-visible) > .bubble { display: block; }
