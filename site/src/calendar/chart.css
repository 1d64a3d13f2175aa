/* names.stet has the sizes of the plot and of what's on it. */
.plot { position: absolute; inset: auto 0 21px; height: 74px; }
.plot > * { position: absolute; }
.plot > svg { width: 100%; height: 100%; overflow: visible; pointer-events: none; }

line {
  stroke: var(--boat);
  stroke-width: 2.5;
  stroke-linecap: round;
  vector-effect: non-scaling-stroke;
}

line.stopover { stroke-width: 7; stroke-linecap: butt; }
line.waiting { stroke-width: 2; stroke-dasharray: 0.1 4; }
line.polls { stroke: var(--vote); stroke-width: 5; stroke-linecap: butt; stroke-dasharray: 2 3; }
line.stuck { stroke: var(--bad); stroke-dasharray: 5 5; }

.bar { inset-inline: 0; border-top: 1px dashed color-mix(in srgb, var(--water) 60%, transparent); }
.bar::before { content: ""; position: absolute; inset: -5px 0; }
.bar .sand { position: absolute; top: -5px; height: 9px; background: var(--sand); }
.bar .sand.elsewhere { background: var(--striped-sand); }

.working {
  top: 100%;
  height: 10px;
  min-width: 2px;
  translate: 0 -50%;
  background: color-mix(in srgb, var(--good) 30%, transparent);
}

.latest { top: calc(100% - 7px); height: 23px; border-left: 2px solid var(--good); }

.call {
  width: 13px;
  height: 13px;
  translate: -50% -50%;
  border: 2px solid var(--card);
  border-radius: 50%;
  background: var(--fate, var(--card));
  box-shadow: 0 0 0 1.5px var(--fate, var(--boat));
}

.call.pickup {
  width: 10px;
  height: 10px;
  rotate: 45deg;
  border-width: 1px;
  border-radius: 0;
  background: var(--vote);
  box-shadow: 0 0 0 1.5px var(--vote);
}

.call.no-vote { background: var(--card); }

.hand-in {
  top: 100%;
  display: grid;
  place-items: center;
  width: 20px;
  height: 20px;
  translate: -50% -50%;
  border-radius: 4px;
  color: var(--card);
  background: var(--fate);
}

.tag {
  display: flex;
  height: 14px;
  padding: 0 2px;
  overflow: hidden;
  font-size: 12px;
  line-height: 14px;
  text-shadow: 0 0 2px var(--card), 0 0 2px var(--card), 0 0 2px var(--card);
  white-space: pre;
}

.tag.from-end { justify-content: end; }
.tag span { overflow: hidden; text-overflow: ellipsis; }
.tethers path { stroke: var(--muted-foreground); stroke-width: 1; }

.bar-name, .aside { color: var(--muted-foreground); font-style: italic; }
.aside { color: var(--foreground); }
.call-name { font-weight: 600; }
.call-name.late { color: var(--late); }
.latest-name { color: var(--good); font-weight: 600; }

.tag.stuck-label {
  gap: 3px;
  align-items: center;
  justify-content: center;
  height: 20px;
  border-radius: 1rem;
  color: var(--card);
  background: var(--bad);
  font-weight: 600;
  text-shadow: none;
}
