.problem {
  display: grid;
  grid-template-columns: minmax(0, 1fr);
  gap: 0.375rem;
  justify-items: start;
  padding: 0.75rem 0.875rem;
  border-radius: var(--radius);
  background: color-mix(in srgb, var(--needy-tint) 35%, var(--card));
  font-size: 0.9375rem;
  overflow-wrap: anywhere;
}

h3 { display: flex; gap: 0.5rem; align-items: center; font-size: 0.9375rem }
h3 :global(svg) { flex: none; color: var(--needy) }
.twins + .twins { width: 100%; padding-top: 0.5rem; border-top: 1px solid var(--needy-tint) }
