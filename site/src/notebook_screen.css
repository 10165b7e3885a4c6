.now, .was { font-size: 1.25rem }
.now { color: var(--primary-text); font-weight: 600 }
.was { color: var(--muted-foreground) }
a { display: block; max-width: min(24rem, 55vw); overflow: hidden; text-overflow: ellipsis; white-space: nowrap }
