.calendar {
  --head-width: 15.5rem;
  container-type: inline-size;
  max-height: calc(100dvh - 1.5rem);
  overflow: auto;
  scroll-padding: 3.5rem 1rem 1rem calc(var(--head-width) + 1rem);
  border: 1px solid var(--border);
  border-radius: var(--radius);
  background: var(--card);
}

.calendar :global(.calendar-row) {
  display: grid;
  grid-template-columns: var(--head-width) minmax(0, 1fr);
  border-top: 1px solid var(--border);
}

.calendar :global(.row-head) {
  position: sticky;
  left: 0;
  z-index: 1;
  align-content: center;
  padding: 0.4rem 0.9rem;
  border-right: 1px solid var(--border);
  background: var(--card);
  overflow-wrap: anywhere;
}

.calendar .days {
  position: sticky;
  top: 0;
  z-index: 2;
  border-top: 0;
  background: var(--card);
  box-shadow: 0 1px var(--border);
}

.days :global(.now) { top: 85%; }
.cells { display: flex; }

.day {
  display: block;
  flex: 1 1 0;
  border-radius: 0;
  min-width: 0;
  padding: 0.35rem 0;
  font-size: 0.85rem;
  font-weight: 600;
  line-height: 1.25;
  text-align: center;
  white-space: nowrap;
}

.day small {
  display: block;
  color: var(--muted-foreground);
  font-size: 0.78rem;
  font-weight: normal;
}

.day.vote { color: var(--card); background: var(--vote); }
.day:is(.vote, .due) small { color: inherit; font-weight: 700; }
.day :global(svg) { display: inline; width: 0.9em; height: 0.9em; margin-left: 0.2em; }

.no-trips {
  position: sticky;
  left: 0;
  width: 100cqw;
  margin: 0;
  padding: 2.5rem 1rem;
  border-top: 1px solid var(--border);
  color: var(--muted-foreground);
  text-align: center;
}

/* On a phone, each row's heading goes above its days. */
@media (max-width: 40rem) {
  .calendar { --head-width: 0rem; }
  .calendar :global(.calendar-row) { grid-template-columns: minmax(0, 1fr); }
  .calendar :global(.row-head) { width: 100cqw; border-right: 0; }
}

@media print {
  .calendar { max-height: none; }
}
