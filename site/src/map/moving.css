.sandbank path {
  fill: var(--sand);
  stroke: color-mix(in srgb, var(--sand) 70%, #000);
  stroke-width: 0.6;
}

.sandbank text {
  fill: light-dark(#75530a, #e8c777);
  font-size: 11.5px;
  font-weight: 600;
  text-anchor: middle;
}

.boat { pointer-events: none; }

.boat path {
  fill: var(--boat);
  stroke: var(--card);
  stroke-width: 3;
  stroke-linejoin: round;
  paint-order: stroke;
}

.boat rect { fill: var(--boat); }
.boat.stuck rect { fill: var(--bad); }
.boat text { fill: var(--card); font-size: 12px; font-weight: 600; text-anchor: middle; }
