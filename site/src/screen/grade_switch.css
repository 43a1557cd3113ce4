.grades { display: flex; padding: 2px; border: 1px solid var(--edge); border-radius: var(--radius); background: var(--panel) }
button { display: flex; flex: 1 1 auto; align-items: center; justify-content: center; gap: 0.3rem; min-height: 2.2rem; padding: 0; border-radius: calc(var(--radius) - 3px); color: var(--quiet); font-size: 0.85rem }
button:hover { color: var(--paper) }
button[aria-pressed="true"] { background: var(--edge); color: var(--paper); box-shadow: inset 0 0 0 1.5px #f9b26b }

/* Narrow or low: the switch is shorter, to leave room for the campers. */
@media (max-width: 52rem), (max-height: 30rem) {
  button { height: 1.9rem; min-height: 0 }
}

/* Least panel: the three grades and their stars still share one row. */
@container panel (max-width: 18rem) {
  button { gap: 0.2rem; font-size: 0.75rem }
}
