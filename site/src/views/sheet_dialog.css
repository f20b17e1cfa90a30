.check-sheet { width: min(56rem, 100% - 1.5rem); max-width: none }
h2 { outline: none; overflow-wrap: anywhere }
.size { display: flex; gap: 0.75rem; align-items: center }
.size select { width: 5rem }
footer { display: flex; flex-wrap: wrap; gap: 0.5rem; justify-content: end }

/* The list scrolls by itself, so that Download stays in view on a phone. */
.check-sheet[open], .stack { display: flex; flex-direction: column; min-height: 0 }

.listed {
  min-height: 5rem;
  overflow-y: auto;

  :global(:is(th, td)) { font-size: 0.875rem }
}
