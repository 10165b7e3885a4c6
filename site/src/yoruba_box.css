.box { display: grid; grid-template-columns: minmax(0, 1fr); gap: .45rem; min-width: 0 }
textarea { width: 100%; min-height: 2.75rem; max-height: 30dvh; padding: .45rem .8rem; font-size: 1.125rem; resize: none }
/* On a phone these run on under the Send button. */
.keys { display: flex; gap: .35rem; width: max-content }
.keys button { min-height: 2rem; color: var(--muted-foreground); font-size: .78rem }
.keys b { color: var(--foreground); font-size: 1.15rem; line-height: 1 }
