.toolbar {
  display: flex;
  flex-wrap: wrap;
  gap: 0.25rem 1rem;
  justify-content: space-between;
  margin-bottom: 0.6rem;
  container-type: inline-size;
}

.group { display: flex; flex-wrap: wrap; gap: 2px; }

button { gap: 0.35rem; padding-inline: 0.45rem; }

button[aria-pressed="true"] {
  background: var(--selected);
  box-shadow: inset 0 0 0 1.5px var(--ring);
}

.tip { aspect-ratio: 1; border-radius: 50%; background: currentColor; }

@container (width < 54rem) { .roomy { display: none; } }

/* On a phone the two groups run on as one, to leave more of the screen for the slice. */
@media (width < 40rem) {
  .toolbar { gap: 2px; justify-content: start; }
  .group { display: contents; }
}
