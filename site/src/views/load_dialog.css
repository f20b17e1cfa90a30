.load { width: min(38rem, 100% - 1.5rem); max-width: none }
h2 { outline: none; overflow-wrap: anywhere }
footer { display: flex; flex-wrap: wrap; gap: 0.5rem; justify-content: end }
.aside { margin-inline-end: auto }
