hgroup { overflow-wrap: anywhere }
footer { display: flex; justify-content: end }
.verdict { padding: 0.75rem; border-radius: var(--radius); background: var(--desk); overflow-wrap: anywhere }

.marks {
  display: flex;
  flex-wrap: wrap;
  gap: 0.5rem;

  button { flex: auto }
  [aria-pressed=true] { background: var(--foreground); color: var(--background) }
  [aria-pressed=true][data-mark=needy] { background: var(--needy) }
  [aria-pressed=true][data-mark=fine] { background: var(--fine) }
}
