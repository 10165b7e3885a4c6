/* Each syllable sits on one of three lines, as a note does. */
.tune { display: flex; flex-wrap: wrap; }
span {
  display: grid; grid-template-rows: repeat(4, .8rem) auto; justify-items: center; padding-inline: .35rem;
  background: repeating-linear-gradient(var(--private-edge) 0 1px, transparent 1px .8rem) 0 .8rem / 100% 1.7rem no-repeat;
}
span:last-child { flex: 1; justify-content: start }
b {
  min-width: 2.2rem; padding-inline: .5rem; border-radius: 1rem; background: var(--gold-wash);
  font-weight: 500; line-height: 1.6rem; text-align: center;
}
.high b { grid-row: 1 / 3 }
.mid b { grid-row: 2 / 4 }
.low b { grid-row: 3 / 5 }
small { grid-row: 5; color: var(--muted-foreground); font-size: .75rem }
