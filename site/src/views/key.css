.key {
  display: flex;
  flex-wrap: wrap;
  gap: 0.4rem 1rem;
  align-items: center;
  justify-content: space-between;
  margin: 0.5rem 0 0 var(--gutter);
}
