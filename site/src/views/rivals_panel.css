.rivals {
  margin: -0.375rem -0.5rem -0.5rem;
  padding: 0;
  font-size: 0.8125rem;
  list-style: none;

  .rival { display: flex; gap: 0.5rem; align-items: start; margin: 0; padding: 0.5rem }
  .rival + .rival { border-top: 1px solid var(--border) }
  .rival:hover { background: var(--desk) }
  i { color: var(--disputed); font-style: normal; font-weight: 700 }
  small { font-size: 0.75rem; line-height: 1.2; text-align: end }
  small b { display: block; color: var(--foreground); font-size: 0.9375rem }
}

.wording { flex: 1; min-width: 0; overflow-wrap: anywhere }

.letter {
  display: inline-grid;
  flex: none;
  place-items: center;
  width: 1.375rem;
  height: 1.375rem;
  margin-inline-end: 0.1875rem;
  border: 1.5px solid;
  border-radius: 50%;
  font-size: 0.75rem;
  font-weight: 700;
  line-height: 1;

  &.proposed { border-color: transparent; background: var(--foreground); color: var(--background) }
}
