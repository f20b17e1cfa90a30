.rename { width: min(28rem, 100% - 1.5rem); max-width: none }
form { display: grid; gap: 0.75rem; max-width: none; overflow-wrap: anywhere }
form, label { grid-template-columns: minmax(0, 1fr) }
select, input { width: 100% }
.effect { padding: 0.75rem; border-radius: var(--radius); background: var(--desk) }
.locks { display: block }
.locks ul { margin: 0.5rem 0 0; padding-inline-start: 1.125rem }
