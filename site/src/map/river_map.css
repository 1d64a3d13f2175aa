.river-map { display: block; width: 100%; height: 100%; overflow: visible; }

polyline, .current { fill: none; stroke-linecap: round; stroke-linejoin: round; }
.bank { stroke: light-dark(#c3d8ae, #22392a); }
.water { stroke: var(--water); }
.current { stroke: #fff; stroke-width: 1.4; opacity: 0.8; }

.target { fill: transparent; }

:is(.base, .landing) :global(text) {
  fill: var(--foreground);
  stroke: var(--forest);
  stroke-width: 3px;
  stroke-linejoin: round;
  paint-order: stroke;
  font-weight: 600;
}

.base path { fill: var(--vote); stroke: var(--card); stroke-width: 2; stroke-linejoin: round; }
.base :global(text) { font-weight: 800; }

.landing circle { fill: var(--card); stroke: var(--fate, var(--foreground)); stroke-width: 1.5; }
.landing[data-fate] circle { stroke-width: 3.5; }
.landing:not([data-fate]) :global(text) { font-style: italic; font-weight: normal; }
.landing:is([data-fate="late"], [data-fate="missing"]) :global(text) { fill: var(--fate); }
.landing.landed circle { fill: var(--fate); stroke: var(--card); stroke-width: 2; }
.landing .votes { fill: var(--vote); stroke: var(--card); stroke-width: 1.5; }
