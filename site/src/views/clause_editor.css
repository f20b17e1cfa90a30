.editor { width: min(42rem, 100% - 1.5rem); max-width: none }
form { display: grid; grid-template-columns: minmax(0, 1fr); gap: 0.75rem; max-width: none }
.add { justify-self: start }

.line {
  display: grid;
  grid-template-columns: minmax(0, 1fr) 8.5rem minmax(0, 1.2fr) auto;
  gap: 0.25rem 0.5rem;

  select, :global(input) { width: 100% }
  small { grid-column: 1 / -1 }
}

.preview { padding: 0.75rem; border-radius: var(--radius); background: var(--fine-tint) }
.preview.unsafe { background: var(--needy-tint) }

@media (width < 40rem) {
  .line { grid-template-columns: minmax(0, 1fr) minmax(0, 1fr) auto }
  .line > div { grid-area: 2 / 1 / 3 / 3 }
}
