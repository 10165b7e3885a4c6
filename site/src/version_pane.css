.changes { display: flex; flex-wrap: wrap; gap: .4rem; margin: 0; padding: 0; list-style: none }
.changes li { margin: 0; padding: .15rem .7rem; border: 1px solid var(--private-edge); border-radius: 1rem; background: var(--card) }
