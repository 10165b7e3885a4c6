.room {
  display: grid; grid-template: minmax(0, 1fr) / minmax(0, 1fr) minmax(24rem, 34%);
  height: calc(100dvh - var(--look-bars));
}
.chat { display: grid; grid-template: auto minmax(0, 1fr) auto / minmax(0, 1fr) }
.chat > header { padding: .6rem 1.5rem; border-bottom: 1px solid var(--border) }
.chat > header hgroup { min-width: 0; gap: 0 }
.chat > header h1 { font-size: 1.25rem }
.chat > header p { margin: 0; font-size: .85rem; overflow: hidden; text-overflow: ellipsis; white-space: nowrap }

.history { overflow-y: auto; padding: 1rem 1.5rem; outline-offset: -2px }
.history > button { display: flex; margin: 0 auto 1rem }
.history .empty { margin-top: 15vh }
ol { display: grid; gap: .8rem; margin: 0; padding: 0; list-style: none }
li { margin: 0 }
.day { justify-self: center; color: var(--muted-foreground); font-size: .8rem; font-weight: 600 }

.message { display: flex; align-items: start; gap: .6rem; max-width: min(36rem, 88%) }
.message > :global(.avatar) { margin-top: 1.5rem }
.message > div { display: grid; justify-items: start; gap: .2rem; min-width: 0 }
.message.mine { justify-self: end }
.message.mine > div { justify-items: end }
.byline { display: flex; align-items: center; gap: .5rem; padding-inline: .3rem; color: var(--muted-foreground); font-size: .8rem }
.byline b { color: var(--foreground); font-weight: 600 }
.delete { padding: .25rem; margin: -.25rem; opacity: .6 }
.delete:hover, .delete:focus-visible { opacity: 1; color: var(--destructive) }
.bubble {
  margin: 0; padding: .5rem .95rem; border-radius: 4px 18px 18px; background: var(--muted);
  font-size: 1.125rem; white-space: pre-wrap;
}
.mine .bubble { border-radius: 18px 4px 18px 18px; background: light-dark(#2f3f94, #3a4aa6); color: #fff }

.composer {
  display: grid; grid-template-columns: minmax(0, 1fr) auto; align-items: start; gap: .6rem;
  max-width: none; padding: .75rem 1.5rem; border-top: 1px solid var(--border);
}

.composer > button { min-height: 2.8rem }

@media (width < 56rem) {
  .room { grid-template-columns: minmax(0, 1fr) }
  .room > :global(*) { grid-area: 1 / 1 }
  .room:has(> :global(.open)) .chat { visibility: hidden }
  .chat > header, .history, .composer { padding-inline: .85rem }
}
