/* This takes a line of its own below the card's buttons, once it has something to say. */
.outcome { order: 1; width: 100% }
[role="status"] { color: var(--safe); font-size: 0.85rem }
textarea { width: 100%; min-height: 0; margin-top: 0.25rem; font-size: 0.8rem; resize: none; user-select: text; -webkit-user-select: text }
