.key {
  display: flex;
  flex-wrap: wrap;
  gap: 0.5rem 1rem;
  align-items: center;
  margin-bottom: 0.75rem;

  label { display: flex; gap: 0.5rem; align-items: center; margin: 0; font-size: 0.875rem }
  select { width: auto; max-width: 12rem }
}

.legend {
  display: flex;
  flex: 1 1 20rem;
  flex-wrap: wrap;
  gap: 0.25rem 1rem;
  margin: 0;
  padding: 0;
  color: var(--muted-foreground);
  font-size: 0.8125rem;
  list-style: none;

  li { display: flex; gap: 0.3125rem; align-items: center; margin: 0 }
  b { color: var(--foreground) }
  .tile { width: 1.25rem; height: 1rem }
}

.shelf {
  display: grid;
  grid-template-columns: 9.5rem minmax(0, 1fr);
  gap: 0.375rem 0.75rem;
  align-items: center;
  padding-block: 0.5rem;
  border-top: 1px solid var(--border);

  p { font-size: 0.875rem; line-height: 1.3; overflow-wrap: anywhere }
  b { font-weight: 600 }
  small { display: block; font-size: 0.75rem }
}

.tiles { display: flex; flex-wrap: wrap; gap: 5px }

.tile {
  position: relative;
  display: grid;
  flex: none;
  place-items: center;
  width: 2.125rem;
  height: 1.5rem;
  border-radius: 4px;
  background: var(--idle);
  color: var(--card);
  transition: background-color 0.4s, opacity 0.15s;

  :global(svg) { width: 0.875em; height: 0.875em; stroke-width: 3 }
  &[data-standing=needy] { background: var(--needy) }
  &[data-standing=fine] { background: var(--fine) }
  &[data-standing=missed] { border: 2px solid; background: var(--card); color: var(--needy) }
  &[data-standing=affected] { background: var(--needy-tint); box-shadow: inset 0 -3px var(--needy) }
  &.dimmed { opacity: 0.16 }
  &.next, &:is(button):hover { outline: 2px solid var(--foreground); outline-offset: 1px }
  &.next { outline-color: var(--disputed) }

  &.disputed::after {
    content: "?";
    color: var(--disputed);
    font-size: 0.75rem;
    font-weight: 700;
    line-height: 1;
  }
}

@media (width < 40rem) {
  .shelf { grid-template-columns: minmax(0, 1fr) }
  .shelf p { display: flex; justify-content: space-between }
  .tiles .tile { height: 1.875rem }
}
