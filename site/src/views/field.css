label {
  display: flex;
  flex-direction: row;
  justify-content: space-between;
  gap: 0.6rem;
  align-items: center;
  margin-block: 0.25rem;
  font-weight: 400;
}

.name { display: flex; gap: 0.5rem; align-items: center; }
.input { flex: none; width: 6.75rem; }
input { width: 100%; min-width: 0; text-align: right; font-variant-numeric: tabular-nums; }
.unit { flex: none; width: 1.7rem; padding: 0; margin: 0; color: var(--muted-foreground); }
