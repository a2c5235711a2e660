.choice { display: grid; padding-block: 0.25rem; line-height: 1.3; }
small { color: var(--muted-foreground); }
