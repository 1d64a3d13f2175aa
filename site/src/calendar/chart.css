.plot { position: absolute; inset: 1.5rem 0 1.3rem; }
.plot > * { position: absolute; }
.plot > svg { width: 100%; height: 100%; overflow: visible; pointer-events: none; }

line {
  stroke: var(--boat);
  stroke-width: 2.5;
  stroke-linecap: round;
  vector-effect: non-scaling-stroke;
}

line.stopover { stroke-width: 7; stroke-linecap: butt; }
line.waiting { stroke-width: 2; stroke-dasharray: 0.1 4; }
line.stuck { stroke: var(--bad); stroke-dasharray: 5 5; }

.bar { inset-inline: 0; border-top: 1px dashed color-mix(in srgb, var(--water) 60%, transparent); }
.bar::before { content: ""; position: absolute; inset: -5px 0; }
.bar .sand { position: absolute; top: -5px; height: 9px; background: var(--sand); }
.bar .sand.elsewhere { background: var(--striped-sand); }

.bar small {
  position: absolute;
  top: 4px;
  right: 0.4rem;
  color: var(--muted-foreground);
  font-size: 0.75rem;
  font-style: italic;
  line-height: 1.2;
}

/* The shallows' names keep to whichever side the journey leaves empty. */
.leaves-late .bar small { right: auto; left: 0.4rem; }

.working {
  top: 100%;
  height: 10px;
  min-width: 2px;
  translate: 0 -50%;
  background: color-mix(in srgb, var(--good) 30%, transparent);
}

.latest {
  top: calc(100% - 7px);
  padding: 11px 0 0 12px;
  border-left: 2px solid var(--good);
  color: var(--good);
  font-size: 0.75rem;
  font-weight: 600;
  line-height: 1;
}

.call {
  width: 13px;
  height: 13px;
  translate: -50% -50%;
  border: 2px solid var(--card);
  border-radius: 50%;
  background: var(--fate, var(--card));
  box-shadow: 0 0 0 1.5px var(--fate, var(--boat));
}

/* The name ends at its mark, unless that would push it off the left edge. */
.call-name {
  left: 0;
  min-width: max-content;
  padding: 0 8px 0 3px;
  translate: 0 calc(-100% - 4px);
  font-size: 0.8rem;
  font-weight: 600;
  line-height: 1.1;
  text-align: right;
  pointer-events: none;
}

.call-name.late { color: var(--late); }

.stuck-label {
  right: 0.3rem;
  display: flex;
  gap: 0.25rem;
  align-items: center;
  padding: 0 0.5rem;
  translate: 0 -50%;
  border-radius: 1rem;
  color: var(--card);
  background: var(--bad);
  font-size: 0.8rem;
  font-weight: 600;
}
