/* It stays in view while the calendar scrolls sideways. */
.details {
  position: sticky;
  left: 0;
  display: grid;
  grid-template-columns: 17rem 25rem minmax(0, 1fr);
  gap: 1.2rem 2.2rem;
  align-items: start;
  width: 100cqw;
  padding: 1rem 0.9rem 1.2rem;
  border-top: 1px solid var(--border);
  background: color-mix(in srgb, var(--boat) 5%, var(--card));
}

.details :global(h4) { margin: 0; font-size: 1rem; }
.details :global(.stack) { --gap: 0.6rem; }
.when { display: grid; grid-template-columns: 3fr 2fr; gap: 0.5rem; }
.remove { align-self: start; justify-self: start; color: var(--bad); }

@container (max-width: 70rem) {
  .details { grid-template-columns: repeat(auto-fit, minmax(min(19rem, 100%), 1fr)); }
}
