h2 { margin: 0; font-size: 1.05rem; }
p { margin: 0.15rem 0 0.6rem; color: var(--muted-foreground); }

.total > * { color: var(--foreground); font-size: inherit; font-weight: 600; font-variant-numeric: tabular-nums; text-align: end; }

button { min-width: 2.75rem; font-variant-numeric: tabular-nums; }
button[aria-pressed="true"] { background: var(--primary); color: var(--primary-foreground); }
