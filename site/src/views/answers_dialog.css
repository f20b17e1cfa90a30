.load-answers { width: min(38rem, 100% - 1.5rem); max-width: none }
h2 { outline: none; overflow-wrap: anywhere }
h3 { font-size: 1rem }
footer { display: flex; flex-wrap: wrap; gap: 0.5rem; justify-content: end }

.becoming {
  display: grid;
  grid-template-columns: 1fr 1fr;
  gap: 0.75rem;
  margin: 0;
  padding: 0;
  list-style: none;

  li { margin: 0; padding-inline-start: 0.625rem; border-inline-start: 4px solid; overflow-wrap: anywhere }
  p { font-size: 0.875rem }
  strong { display: block; font-size: 1.5rem; line-height: 1.2 }
  [data-mark=needy] { border-color: var(--needy) }
  [data-mark=fine] { border-color: var(--fine) }
}

.unused {
  :global(:is(th, td)) { padding: 0.375rem; font-size: 0.875rem; white-space: normal }
  :global(td:nth-child(2)) { min-width: 5rem; overflow-wrap: anywhere }
}
