.verdict { display: flex; flex-direction: column; gap: 0.6rem; min-height: 0; }
h2 { font-size: 1.5rem; line-height: 1.15; }
hgroup p { margin-top: 0.2rem; color: var(--muted-foreground); }
.votes-back { margin: 0; font-weight: 600; }

.tally { display: flex; gap: 3px; flex: none; }
.tally span { flex: 1; height: 7px; border-radius: 4px; background: var(--fate); }

.all-clear {
  display: flex;
  gap: 0.6rem;
  align-items: center;
  padding: 0.8rem 1rem;
  border-radius: var(--radius);
  color: var(--good);
  background: color-mix(in srgb, var(--good) 10%, var(--card));
  font-weight: 600;
}

.problems { margin: 0; padding: 0; list-style: none; overflow-y: auto; }
.problems li { margin: 0; }
.problems li + li { border-top: 1px solid var(--border); }

.problems button {
  display: flex;
  gap: 0.7rem;
  align-items: center;
  width: 100%;
  padding: 0.55rem 0.3rem;
  outline-offset: -2px;
  text-align: left;
  white-space: normal;
}

.problems button:hover { background: var(--card); }
.problems :global(svg) { flex: none; color: var(--muted-foreground); }
.problems :global(svg:first-child) { width: 1.25rem; height: 1.25rem; color: var(--bad); }
.problems [data-kind="late"] > :global(svg:first-child) { color: var(--late); }
.problems span { flex: 1; line-height: 1.3; }
.problems small { display: block; text-wrap: pretty; color: var(--muted-foreground); }
