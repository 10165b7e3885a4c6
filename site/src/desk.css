ul { display: grid; gap: .5rem; margin: 0; padding: 0; list-style: none }
.family li { display: flex; align-items: center; gap: .6rem; margin: 0 }
.family small { margin-inline-start: auto; color: var(--muted-foreground) }

.errands { grid-template-columns: minmax(0, 1fr) }
.errands li { margin: 0 }
.errands a {
  display: flex; align-items: center; justify-content: space-between; gap: .5rem; padding: .55rem .9rem;
  border: 1px solid var(--private-edge); border-radius: var(--radius); background: var(--card);
  color: inherit; text-decoration: none;
}
.errands a:hover { border-color: var(--gold) }
.errands span { overflow: hidden; text-overflow: ellipsis; white-space: nowrap }
