/* It keeps its height when nothing is dug, so that the fields below don't jump. */
.results { min-height: 13.25rem; }

header { display: flex; gap: 0.5rem; align-items: center; justify-content: space-between; }
header button { flex: none; }
h2 { font: inherit; color: var(--muted-foreground); }
strong { color: var(--foreground); }

.value {
  margin: 0 0 0.5rem;
  font: 700 2rem/1.25 var(--font-heading);
  font-variant-numeric: lining-nums tabular-nums;
  color: var(--primary-text);
}

.nothing { margin: 0; }
.beside { min-height: 2lh; margin: -0.3rem 0 0.5rem; }

dl, dd, dt { margin: 0; }
dl { display: grid; gap: 0.15rem; }
dt { font: inherit; color: var(--muted-foreground); }
dd { font-variant-numeric: tabular-nums; }

.money div { display: flex; justify-content: space-between; }

.rock {
  grid-template-columns: repeat(3, auto);
  justify-content: space-between;
  margin-top: 0.7rem;
  padding-top: 0.7rem;
  border-top: 1px solid var(--border);
}

.rock dt { font-size: 0.8rem; }
.rock dd { font-weight: 600; }
