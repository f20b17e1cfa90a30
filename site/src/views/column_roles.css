.roles-dialog { width: min(42rem, 100% - 1.5rem); max-width: none }
footer { display: flex; justify-content: end }

.roles {
  margin: 0;
  padding: 0;
  list-style: none;

  li {
    display: flex;
    flex-wrap: wrap;
    gap: 0.25rem 1rem;
    align-items: center;
    margin: 0;
    padding-block: 0.375rem;
    border-top: 1px solid var(--border);
  }

  div { flex: 1 1 10rem; min-width: 0; line-height: 1.3; overflow-wrap: anywhere }
  small { display: block; color: var(--muted-foreground); font-size: 0.8125rem }
  select { width: 13rem }
  .unused b { color: var(--muted-foreground); font-weight: 400 }
}

/* Under Hardware, the uses line up whether or not a row has a Rename button. */
.roles-dialog .roles li {
  display: grid;
  grid-template-columns: minmax(0, 1fr) 13rem 6.5rem;
  column-gap: 0.5rem;

  @media (width < 40rem) {
    grid-template-columns: minmax(0, 1fr) auto;
    padding-block: 0.5rem;

    select { grid-area: 2 / 1 / 3 / 3; width: 100% }
  }
}
