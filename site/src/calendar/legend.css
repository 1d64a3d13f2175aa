.legend {
  display: flex;
  flex-wrap: wrap;
  gap: 0.3rem 1rem;
  margin: 0;
  padding: 0;
  color: var(--muted-foreground);
  font-size: 0.88rem;
  list-style: none;
}

li { display: flex; gap: 0.4rem; align-items: center; margin: 0; }
b { color: var(--foreground); font-weight: 600; }

.departure {
  display: grid;
  place-items: center;
  width: 20px;
  height: 20px;
  border-radius: 50%;
  color: var(--card);
  background: var(--foreground);
}

.departure > :global(svg) { width: 12px; height: 12px; }

.stopover {
  width: 9px;
  height: 17px;
  border: 2px solid var(--foreground);
  border-radius: 4px;
  background: var(--card);
}

.waiting { width: 22px; border-top: 2px dotted var(--foreground); }
.working, .sand { width: 22px; height: 9px; }
.working { background: color-mix(in srgb, var(--good) 30%, transparent); }
.sand { background: var(--sand); }
.sand.elsewhere { background: var(--striped-sand); }

.sand.dots {
  background: radial-gradient(circle, var(--foreground) 3px, var(--sand) 3.5px) 0 0 / 11px 9px;
}

.delivery, .pickup { width: 10px; height: 10px; border: 1px solid var(--card); }
.delivery { border-radius: 50%; background: var(--good); box-shadow: 0 0 0 1.5px var(--good); }
.pickup { rotate: 45deg; background: var(--vote); box-shadow: 0 0 0 1.5px var(--vote); }
.deadline { height: 17px; border-left: 3px double var(--vote); }

.polls {
  width: 22px;
  height: 5px;
  background: repeating-linear-gradient(90deg, var(--vote) 0 2px, transparent 2px 5px);
}

.hand-in {
  display: grid;
  place-items: center;
  width: 20px;
  height: 20px;
  border-radius: 4px;
  color: var(--card);
  background: var(--good);
}
