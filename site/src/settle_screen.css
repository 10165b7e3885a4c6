.card { border-color: var(--private-edge); background: var(--private) }
.card > .row { --gap: 1.5rem }
.options { display: grid; gap: .5rem }
.option {
  display: flex; flex-wrap: wrap; align-items: center; justify-content: start; gap: .1rem .75rem; min-height: 3.5rem; padding: .4rem 1rem;
  border: 1px solid var(--private-edge); border-radius: var(--radius); background: var(--card); font-size: 1.4rem;
}
.option:hover, .option[aria-pressed=true] { border-color: var(--primary-text); box-shadow: 0 0 0 1px var(--primary-text) }
.option > :global(svg) { width: 1.3rem; height: 1.3rem; color: var(--primary-text) }
.option > :global(:last-child) { margin-inline-start: auto }
.option small { font-size: .85rem }
.marks { display: grid; grid-template-columns: minmax(0, 1fr); gap: .6rem; max-width: none; margin-block-end: .5rem }
.marks :global(.keys) { flex-wrap: wrap; width: auto }
.keep { font-size: 1.1rem }
