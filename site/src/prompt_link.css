.prompt {
  display: inline-flex; align-items: center; gap: .35rem; min-height: 2rem; padding-inline: .75rem;
  border: 1px solid transparent; border-radius: 1rem; color: var(--muted-foreground);
  font-size: .82rem; text-decoration: none;
}
.prompt:hover, .prompt[aria-current] { border-color: var(--gold); background: var(--private) }
.retype, .ready { border-color: var(--private-edge); background: var(--private); color: var(--gold); font-weight: 600 }
