/* The pointer goes through a tag, so that the rock behind it can be painted. */
.tag {
  position: absolute;
  display: flex;
  gap: 0.3em;
  align-items: center;
  margin-top: 0.25em;
  padding: 0.12em 0.55em 0.12em 0.15em;
  border-radius: 1em;
  translate: -50%;
  background: color-mix(in srgb, var(--card) 92%, transparent);
  box-shadow: 0 1px 3px rgb(0 0 0 / 0.3);
  font-size: clamp(0.58rem, 1.4cqw, 0.95rem);
  font-weight: 600;
  line-height: 1.2;
  white-space: nowrap;
  pointer-events: none;
}
