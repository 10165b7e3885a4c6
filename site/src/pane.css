.pane {
  display: flex; flex-direction: column; gap: 1.5rem; overflow-y: auto; padding: 1.25rem 1.5rem 2rem;
  border-inline-start: 1px solid var(--private-edge); background: var(--private);
}
.pane > header { display: flex; align-items: start; justify-content: space-between; gap: 1rem }
.pane :global(section) { --gap: .6rem }
h2 { font: 700 1.6rem/1.25 var(--font-heading) }
hgroup p { display: flex; align-items: center; gap: .35rem; color: var(--gold); font-size: .85rem }
.pane :global(h3) {
  color: var(--muted-foreground); font: 600 .78rem/1.4 var(--font-sans);
  letter-spacing: .06em; text-transform: uppercase;
}

@media (width < 56rem) {
  .pane { padding-inline: 1rem; border: 0 }
  .pane:not(.open) { display: none }
}
