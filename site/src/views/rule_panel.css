.panel { outline: none }
.row { --gap: 0.25rem }
.clauses, .set-aside { display: grid; gap: 1.125rem; margin: 0; padding: 0; list-style: none }

.no-rule {
  padding: 1.5rem 1rem;
  border: 1px dashed var(--input);
  border-radius: var(--radius);
  color: var(--muted-foreground);
  text-align: center;
}

.figures {
  display: grid;
  grid-template-columns: repeat(3, 1fr);
  gap: 0.75rem;
  margin: 0;
  padding: 0;
  color: var(--muted-foreground);
  font-size: 0.8125rem;
  line-height: 1.3;
  list-style: none;

  li { margin: 0; padding-inline-start: 0.625rem; border-inline-start: 4px solid }
  b { display: block; color: var(--foreground); font-size: 1.125rem }
  .needy { border-color: var(--needy) }
  .fine { border-color: var(--fine) }
  .affected { border-color: var(--needy-tint) }
}
