.roles-dialog { width: min(38rem, 100% - 1.5rem); max-width: none }
footer { display: flex; justify-content: end }

.roles {
  margin: 0;
  padding: 0;
  list-style: none;

  li {
    display: flex;
    flex-wrap: wrap;
    gap: 0.25rem 1rem;
    align-items: center;
    margin: 0;
    padding-block: 0.375rem;
    border-top: 1px solid var(--border);
  }

  div { flex: 1 1 10rem; min-width: 0; line-height: 1.3; overflow-wrap: anywhere }
  small { display: block; color: var(--muted-foreground); font-size: 0.8125rem }
  select { width: 13rem }
  .unused b { color: var(--muted-foreground); font-weight: 400 }
}
