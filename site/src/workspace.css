.tab-bar {
  display: flex;
  flex-wrap: wrap;
  gap: 0.6rem 1.5rem;
  align-items: center;
  justify-content: space-between;
}

.sheet { margin: 0; padding: 0; }

/* The table's rows take their color from --background. */
.sheet.card { --background: var(--card); padding: 0.9rem 1.2rem; }
