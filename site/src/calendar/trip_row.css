.trip > :global(.lane) { min-height: 119px; }

h3 { margin: 0; font-size: 1.05rem; }

h3 button {
  display: flex;
  gap: 0.3rem;
  align-items: center;
  justify-content: space-between;
  width: 100%;
  font: inherit;
  text-align: left;
}

h3 button > :global(svg) {
  flex: none;
  box-sizing: content-box;
  padding: 0.2rem;
  border: 1px solid var(--border);
  border-radius: 50%;
}

h3 button:hover > :global(svg) { background: var(--muted); }
h3 [aria-expanded="true"] > :global(svg) { rotate: 180deg; }

.boat-name { margin-left: 0.2rem; color: var(--boat); font-style: italic; }

dl {
  display: grid;
  align-items: baseline;
  grid-template-columns: auto 1fr;
  gap: 0.1rem 0.6rem;
  margin: 0.3rem 0 0;
  font-size: 0.9rem;
}

dt { color: var(--muted-foreground); font-weight: normal; }
dd { margin: 0; font-variant-numeric: tabular-nums; }
dd.last-chance { color: var(--good); font-weight: 600; }
dd.bad { color: var(--bad); font-weight: 600; }

@media (max-width: 40rem) {
  dl {
    grid-auto-flow: column;
    grid-template: auto auto / repeat(3, 1fr);
    gap: 0 0.3rem;
    margin: 0;
    font-size: 0.82rem;
  }

  dt, dd { font-size: inherit; }
}
