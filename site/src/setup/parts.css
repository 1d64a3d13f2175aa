.intro {
  display: flex;
  gap: 1rem;
  align-items: center;
  justify-content: space-between;
  margin-bottom: 0.8rem;
}

.intro button { flex: none; }

.row-buttons { display: inline-flex; vertical-align: middle; }
.row-buttons > :global(button) { margin-inline: 0; }
