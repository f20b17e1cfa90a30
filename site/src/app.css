.page { max-width: 84rem; margin-inline: auto; padding: 0 1.25rem 3rem }

main {
  display: grid;
  grid-template: "rule next" auto "fleet next" 1fr / minmax(0, 1fr) 24rem;
  gap: 1rem;
  align-items: start;
}

.rule, .next { display: grid; grid-template-columns: minmax(0, 1fr); gap: 1rem }
.rule { grid-area: rule }
.next { grid-area: next }
.fleet { grid-area: fleet }

/* On a phone the technician is walking from room to room, so the next check comes first. */
@media (width < 60rem) {
  .page { padding-inline: 0.75rem }
  main { display: flex; flex-direction: column; align-items: stretch }
  .next { display: contents }
  .first { order: -1 }
}
