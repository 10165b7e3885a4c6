.now, .was { font-size: 1.25rem }
.now { color: var(--primary-text); font-weight: 600 }
.was { color: var(--muted-foreground) }
/* An underline would hide the underdots. */
a { display: block; text-decoration: none; max-width: min(24rem, 55vw); overflow: hidden; text-overflow: ellipsis; white-space: nowrap }
