@import "stet/look";

@palette { color: #4a44c6; gray: warm }

/* Orange always means that a machine needs the fix, teal that it doesn't, and violet that the rules disagree. */
:root {
  --radius: 10px;
  --font-size: 15px;
  --desk: light-dark(#f5f2ec, #141318);
  --needy: light-dark(#c8410f, #ff8a5c);
  --needy-tint: light-dark(#ffd5bf, #66301a);
  --fine: light-dark(#0b766a, #4fd1bf);
  --fine-tint: light-dark(#d3efe9, #14413c);
  --disputed: light-dark(#5b3fd6, #b7a6ff);
  --idle: light-dark(#e7e3db, #2e2c34);
}

body { background: var(--desk) }

/* Panels and dialogs space their contents with gaps. */
:where(h1, h2, h3, p) { margin: 0 }

.panel {
  display: grid;
  grid-template-columns: minmax(0, 1fr);
  gap: 0.875rem;
  align-content: start;
  padding: 1.125rem 1.25rem;
  border: 1px solid var(--border);
  border-radius: 14px;
  background: var(--card);

  > header {
    display: flex;
    flex-wrap: wrap;
    gap: 0.5rem 1rem;
    align-items: center;
    justify-content: space-between;
  }

  h2 { font-size: 1.125rem }
}

.note { color: var(--muted-foreground); font-size: 0.875rem }
