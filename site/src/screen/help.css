header { display: flex; align-items: center; justify-content: space-between; margin: 0 }
h2 { margin: 0; font-weight: 800 }
p { margin: 0.5rem 0 }
ul { display: grid; gap: 0.6rem; margin: 0.75rem 0; padding: 0; color: var(--quiet); list-style: none }
li { margin: 0 }
b { color: #f9b26b }
.help { width: min(40rem, 100vw - 2rem); max-width: none }
