h2 { margin: 0.9rem 0 0.3rem; font-size: 1.05rem; }

.walls { display: flex; justify-content: space-between; margin-top: 0; }
.walls output { color: var(--primary-text); }

input.slider { display: block; width: 100%; }
small { display: block; color: var(--muted-foreground); }

.switch {
  display: flex;
  justify-content: space-between;
  gap: 0.6rem;
  align-items: center;
  margin-block: 0.5rem 0.25rem;
  font-weight: 400;
}

button { margin-top: 0.6rem; }
