.toolbar {
  display: flex;
  flex-wrap: wrap;
  gap: 0.25rem 1rem;
  justify-content: space-between;
  margin-bottom: 0.6rem;
}

.group { display: flex; flex-wrap: wrap; gap: 2px; }

button { gap: 0.35rem; padding-inline: 0.45rem; }

button[aria-pressed="true"] {
  background: var(--selected);
  box-shadow: inset 0 0 0 1.5px var(--ring);
}

.tip { aspect-ratio: 1; border-radius: 50%; background: currentColor; }
