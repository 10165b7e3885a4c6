ul { display: grid; gap: .5rem; margin: 0; padding: 0; list-style: none }
.family li { display: flex; align-items: center; gap: .6rem; margin: 0 }
.family small { margin-inline-start: auto; color: var(--muted-foreground) }
