.segmented { display: flex }
.segmented button { flex: 1; min-height: 2.5rem }
.segmented [aria-pressed=true] { background: var(--primary); color: var(--primary-foreground) }
