blockquote {
  margin: 0; padding: .7rem 1rem; border: 1px solid var(--private-edge); border-radius: 4px 18px 18px;
  background: var(--card); color: var(--foreground); font-size: 1.2rem; font-style: normal; white-space: pre-wrap;
}
mark { padding: .1em .2em; border-radius: 5px; background: var(--gold-wash); color: inherit }
.gap { margin-inline: .15em; color: var(--gold); font-weight: 700 }

/* A line through a word would hide its marks, so the old one is only paler. */
.rewording { display: inline-flex; flex-wrap: wrap; align-items: center; gap: 0 .4em }
.was, small, .rewording > :global(svg) { color: var(--muted-foreground) }
small { font-size: .9rem }
b { color: var(--primary-text); font-weight: 600 }

.votes { display: inline-flex; align-items: center; gap: .45rem; color: var(--muted-foreground); font-size: .85rem }
.dots { display: inline-flex; flex-wrap: wrap; gap: 3px }
.dots i { width: .6rem; height: .6rem; border: 1.5px solid var(--primary-text); border-radius: 50% }
.dots .filled { background: var(--primary-text) }
