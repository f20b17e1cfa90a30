.machines {
  --row-background: var(--card);

  :global(:is(th, td)) { padding-inline-end: 0.25rem; font-size: 0.875rem }
}

.standing {
  padding: 0.125rem 0.5rem;
  border-radius: 4px;
  background: var(--idle);
  font-size: 0.8125rem;
  white-space: nowrap;

  &[data-standing=needy] { background: var(--needy); color: var(--card) }
  &[data-standing=fine] { background: var(--fine); color: var(--card) }
  &[data-standing=missed] { background: none; box-shadow: inset 0 0 0 2px; color: var(--needy) }
  &[data-standing=affected] { background: var(--needy-tint) }
}
