/* The panel is drawn as a classroom screen, on its stand. */
.check {
  position: relative;
  display: grid;
  grid-template-columns: minmax(0, 1fr);
  gap: 0.75rem;
  margin-bottom: 0.75rem;
  padding: 1rem;
  border: 6px solid #3a3849;
  border-radius: 16px;
  outline: none;
  background: radial-gradient(120% 80% at 100% 0, #2f2a63, #17162a 70%);
  color: var(--foreground);

  &::after {
    content: "";
    position: absolute;
    inset: calc(100% + 6px) 34% auto;
    height: 0.75rem;
    background: #3a3849;
    clip-path: polygon(25% 0, 75% 0, 75% 55%, 100% 55%, 100% 100%, 0 100%, 0 55%, 25% 55%);
  }
}

header { display: flex; gap: 1rem; align-items: center; justify-content: space-between }
h2 { flex: none; color: var(--disputed); font-size: 0.75rem; letter-spacing: 0.1em; text-transform: uppercase }
h3 { font-size: 1.75rem; line-height: 1.15; overflow-wrap: anywhere }
hgroup { gap: 0; margin-top: -0.5rem; overflow-wrap: anywhere }

.votes {
  display: flex;
  gap: 3px;

  p { flex: 1; padding-top: 0.25rem; border-top: 3px solid }
  small { display: block; margin-bottom: 0.25rem; color: inherit; font-size: 0.8125rem }
  .for { border-color: var(--needy) }
  .against { border-color: var(--fine); text-align: end }
}

.record {
  display: flex;
  flex-wrap: wrap;
  gap: 0.5rem;

  button { flex: 1 1 40%; padding-inline: 0.5rem }
  .needy, .fine { min-height: 2.75rem; border: 0; color: #17162a; font-weight: 700 }
  .needy { background: var(--needy) }
  .fine { background: var(--fine) }
  :is(.needy, .fine):hover { filter: brightness(1.12) }
}

.outcome { padding-top: 0.625rem; border-top: 1px solid #ffffff26; font-size: 0.875rem }
.outcome:empty { position: absolute; border: 0 }

footer {
  display: flex;
  flex-wrap: wrap;
  margin-bottom: -0.375rem;
  padding-top: 0.5rem;
  border-top: 1px solid #ffffff26;

  button { flex: 1; padding-inline: 0.375rem }
}
