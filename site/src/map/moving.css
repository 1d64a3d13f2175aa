.sandbank path {
  fill: var(--sand);
  stroke: color-mix(in srgb, var(--sand) 70%, #000);
  stroke-width: 0.6;
}

.sandbank :global(text) { fill: light-dark(#75530a, #e8c777); font-weight: 600; }

.boat path {
  fill: var(--boat);
  stroke: var(--card);
  stroke-width: 3;
  stroke-linejoin: round;
  paint-order: stroke;
}

.boat :global(rect) { fill: var(--boat); }
.boat.stuck path, .boat.stuck :global(rect) { fill: var(--bad); }
.boat :global(text) { fill: var(--card); font-weight: 600; }
