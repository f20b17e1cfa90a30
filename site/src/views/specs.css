.specs {
  display: grid;
  grid-template-columns: repeat(auto-fill, minmax(6.25rem, 1fr));
  gap: 0.5rem;
  margin: 0;

  dt { color: var(--muted-foreground); font-size: 0.75rem; font-weight: 400 }
  dd { margin: 0; font-size: 0.875rem; font-weight: 600; overflow-wrap: anywhere }
}
