/* The time goes under the name if there's no room beside it. */
.in-hand {
  flex-wrap: wrap;
  justify-content: space-between;
  gap: 0 0.4rem;
  width: 100%;
  padding: 0.2rem 0.6rem;
}

.in-hand span { font-variant-numeric: tabular-nums; }
.snag { margin: 0; font-size: 0.9rem; }
