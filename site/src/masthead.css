.masthead {
  display: flex;
  flex-wrap: wrap;
  gap: 0 0.6rem;
  align-items: center;
  padding: 0.55rem 0;
}

.masthead > :global(svg) { flex: none; width: 1.6rem; height: 1.6rem; color: var(--primary-text); }
h1 { margin: 0; font-size: clamp(1.05rem, 4vw, 1.5rem); white-space: nowrap; }
p { margin: 0 0 0 0.4rem; color: var(--muted-foreground); }
.buttons { display: flex; gap: 0.2rem; margin-left: auto; }

@media (max-width: 40rem) {
  .buttons { gap: 0; }
  .buttons > :global(button) { width: 2.1rem; min-width: 0; padding: 0; }
}
