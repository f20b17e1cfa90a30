.clause {
  position: relative;
  display: flex;
  flex-wrap: wrap;
  gap: 0.25rem 0.75rem;
  align-items: center;
  margin: 0;
  padding: 0.75rem 0.875rem 0.625rem;
  border: 1px solid var(--border);
  border-radius: var(--radius);
  background: var(--desk);
}

.clause.locked { border-color: var(--primary); box-shadow: inset 4px 0 var(--primary) }
.clause.aside { border: 1px dashed var(--needy); background: none; box-shadow: none }
.aside .condition { color: var(--muted-foreground) }
.buttons { display: flex; gap: 0.25rem }
.objection { color: var(--needy); font-size: 0.875rem }

.clause + .clause:not(.aside)::before {
  content: "or";
  position: absolute;
  inset: -1.25rem auto auto 1rem;
  padding: 0 0.625rem;
  border-radius: 1rem;
  background: var(--foreground);
  color: var(--background);
  font-size: 0.75rem;
  font-weight: 700;
  line-height: 1.3rem;
  text-transform: uppercase;
}

.words { flex: 1 1 16rem; display: grid; gap: 0.375rem; min-width: 0 }
.conditions { display: flex; flex-wrap: wrap; gap: 0.375rem 0.5rem; align-items: center }
.and { color: var(--muted-foreground); font-size: 0.875rem }

.condition {
  padding: 0.25rem 0.625rem;
  border: 1px solid var(--border);
  border-radius: 7px;
  background: light-dark(var(--card), var(--idle));
  font-size: 1.0625rem;
  overflow-wrap: anywhere;
}
