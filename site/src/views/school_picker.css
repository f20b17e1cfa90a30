.place {
  flex: 0 1 auto;
  min-width: 0;

  span { overflow: hidden; text-overflow: ellipsis; white-space: nowrap }
}

.where { width: min(34rem, 100% - 1.5rem); max-width: none }
header { display: flex; align-items: center; justify-content: space-between }
h2 { outline: none }
.tools { display: flex; gap: 0.5rem }
.tools > :global(:not(button)) { flex: 1; min-width: 0 }

.schools {
  :global(:is(th, td)) { padding: 0.5rem 0.375rem }
  :global(td:first-child) { width: 100%; white-space: normal }
}

.row-link { margin-inline-end: 0.5rem; font-weight: 600; text-align: start; white-space: normal; overflow-wrap: anywhere }

.elsewhere {
  display: grid;
  gap: 0.5rem;
  padding: 0.75rem;
  border: 1px solid color-mix(in srgb, var(--disputed) 45%, transparent);
  border-radius: var(--radius);
  background: color-mix(in srgb, var(--disputed) 12%, transparent);
  font-size: 0.875rem;

  button { height: auto; padding-block: 0.375rem; white-space: normal; overflow-wrap: anywhere }
}
