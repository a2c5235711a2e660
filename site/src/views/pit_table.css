h2 { margin: 0; font-size: 1.05rem; }
p { margin: 0.15rem 0 0.6rem; color: var(--muted-foreground); }
strong { color: var(--foreground); }

.mark { margin-inline-end: 0.35rem; color: var(--primary-text); }
button { min-width: 4rem; }
