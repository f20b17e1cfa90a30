textarea { width: 100%; max-height: 9rem; font-family: ui-monospace, monospace; font-size: 0.8125rem }
footer { display: flex; flex-wrap: wrap; gap: 0.5rem; justify-content: end }
.winner { column-gap: 1.5rem }

.drop {
  display: grid;
  gap: 0.5rem;
  justify-items: center;
  padding: 1.25rem;
  border: 2px dashed var(--border);
  border-radius: var(--radius);
  background: var(--desk);

  &.dropping { border-color: var(--primary) }
  > :global(svg) { width: 2rem; height: 2rem; color: var(--primary-text) }
}
