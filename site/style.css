@import "stet/look";

/* The indigo of àdìrẹ cloth is the chat's color, and whatever is private has a warm tint. */
@palette { color: #2f3f94; gray: warm }

:root {
  --radius: 12px;
  --font-size: 16px;
  /* These fonts stack a tone mark and an underdot on one letter. */
  --font-sans: system-ui, "Segoe UI", "Noto Sans", "Liberation Sans", sans-serif;
  --font-heading: "Charis SIL", "Noto Serif", Cambria, "Times New Roman", "Liberation Serif", serif;
  --indigo: #232f73;
  --cream: #fbf3e2;
  --private: light-dark(#fbf5e9, #221e18);
  --private-edge: light-dark(#eadcbf, #40382a);
  --gold: light-dark(#8a5300, #f0c070);
  --gold-wash: light-dark(#fce8b8, #4d3b14);
  --adire:
    repeating-radial-gradient(circle, #ffffff24 0 2px, transparent 2px 9px) 0 0 / 72px 72px,
    var(--indigo);
  --adire-bar: linear-gradient(90deg, var(--indigo) 45%, #232f7340 70%, var(--indigo) 92%), var(--adire);
}

[lang=yo] { line-height: 1.6; overflow-wrap: anywhere }
h1 { font-size: 1.9rem }
.note { margin: 0; font-size: .875rem }

.shell > header { padding-inline: 1.5rem; background: var(--adire-bar); --background: var(--indigo) }
.brand { font-family: var(--font-heading); font-size: 1.25rem; white-space: nowrap }
.shell > header nav a { position: relative; color: #cfd4f2 }
.shell > header nav a[aria-current], .shell > header nav a:hover { color: #fff }
.shell > header nav a svg { color: inherit }
.shell > header .avatar { background: var(--cream); color: var(--indigo) }
.count {
  min-width: 1.25rem; padding-inline: .3rem; border-radius: 1rem; background: var(--gold); color: var(--background);
  font-size: .75rem; font-weight: 700; line-height: 1.25rem; text-align: center;
}
.logo {
  display: grid; place-items: center; width: 2.1rem; height: 2.1rem; border-radius: 50% 50% 50% 15%;
  background: var(--cream); color: var(--indigo); font: 700 1.35rem/1 var(--font-heading);
}

/* Signing in, and the other screens that are outside the shell. */
.porch {
  display: grid; place-content: center; grid-template-columns: minmax(0, 26rem); gap: 1.5rem;
  min-height: 100dvh; padding: 1.5rem 1rem; background: var(--adire);
}
.porch > header { padding: 1rem; background: var(--indigo); color: var(--cream); text-align: center; border-radius: var(--radius) }
.porch > header p:first-child { font: 700 2.2rem/1.2 var(--font-heading); margin-bottom: .5rem }
.porch h1 { font: 700 1.35rem/1.4 var(--font-sans) }
.shell:has(.porch) > header { display: none }
.refusal { display: grid; place-content: center; justify-items: center; gap: 1rem; min-height: 50dvh; padding: 2rem; text-align: center }
.room > .refusal { background: var(--private) }
.refusal h1 { font-size: 1.5rem }
.emblem { width: 2.5rem; height: 2.5rem; color: var(--primary-text) }
.signed-out { visibility: hidden }
.sign-in-again { width: 26rem }
.sign-in-again[open] { display: grid; gap: 1rem }
.sign-in-again > .row { order: -1 }
.sign-in-again::backdrop { background: var(--background) }
fieldset[name=code] { display: contents }

.parts small { display: block }
.parts label { align-items: start }
.people li { flex-wrap: wrap; align-items: center }
.people .row { flex-wrap: wrap; max-width: 100% }
.people small { white-space: normal; overflow-wrap: anywhere }
main > form.card { max-width: none }

@media (width >= 56rem) {
  .shell nav .desk-link { display: none }
}

@media (width >= 48rem) {
  .shell > header nav a[aria-current], .shell > header nav a:hover { background: #ffffff26 }
}

@media (width < 48rem) {
  .shell > header { padding-inline: .85rem }
  .count { position: absolute; inset: .15rem auto auto calc(50% + .6rem) }
}
