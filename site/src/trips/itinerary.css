header { display: flex; align-items: center; justify-content: space-between; height: 1.4rem; }

dl { display: block; margin: 0; font-size: 0.92rem; }

dl > div {
  display: grid;
  grid-template-columns: 5.8rem minmax(0, 1fr);
  padding: 0.3rem 0;
  border-top: 1px solid var(--border);
}

dt { color: inherit; font-size: inherit; font-weight: 600; }
dd { grid-column: 2; margin: 0; }
small, .pause { color: var(--muted-foreground); }
.time { font-variant-numeric: tabular-nums; }
.achievement { color: var(--good); font-weight: 600; }
.trouble { color: var(--bad); font-weight: 600; }
small { font-weight: normal; }
