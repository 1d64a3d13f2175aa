.trip { min-height: 7.6rem; }

h3 { font-size: 1.05rem; }
.boat-name { margin-left: 0.2rem; color: var(--boat); font-style: italic; }

dl { display: grid; grid-template-columns: auto 1fr; gap: 0.1rem 0.6rem; margin: 0.3rem 0 0; font-size: 0.9rem; }
dt { color: var(--muted-foreground); font-weight: normal; }
dd { margin: 0; font-variant-numeric: tabular-nums; }
dd.last-chance { color: var(--good); font-weight: 600; }
dd.bad { color: var(--bad); font-weight: 600; }
