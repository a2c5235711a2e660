.fill { fill: var(--band); }
.line { fill: none; stroke: var(--band); stroke-width: 1; stroke-linejoin: round; }

.ramp { display: flex; flex: 0 1 27rem; gap: 1px; }

.ramp button {
  flex: 1;
  min-width: 0;
  padding: 0.15rem 0 0;
  border-top: 0.55rem solid var(--band);
  border-radius: 0;
  font-size: var(--tick-size);
  color: var(--muted-foreground);
  text-align: center;
}

.ramp button:hover { color: var(--foreground); }
