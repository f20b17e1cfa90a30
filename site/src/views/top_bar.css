.top {
  display: flex;
  flex-wrap: wrap;
  gap: 0.5rem 0.75rem;
  align-items: center;
  padding-block: 0.875rem;

  hgroup { flex: 1 1 14rem; min-width: 0; gap: 0; overflow-wrap: anywhere }
  h1 { font-size: 1.125rem; line-height: 1.25 }
  p { margin: 0 }
}

.tools { display: flex; flex-wrap: wrap; gap: 0.25rem }

.welcome {
  margin-bottom: 1rem;
  padding: 0.5rem 1.25rem;
  border-radius: var(--radius);
  background: color-mix(in srgb, var(--primary) 12%, var(--card));
  font-size: 0.9375rem;
}

.alert { margin-bottom: 1rem }
.welcome.solved { background: var(--fine-tint) }

@media (width < 40rem) {
  .tools { flex: 1 1 100% }
  .primary { margin-inline-start: auto }
  .welcome { padding-inline: 0.875rem; font-size: 0.875rem }
}
