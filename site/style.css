@import "stet/look";

/* The colors are those of a museum cabinet: iron-stained stone, paper labels and pale card trays. */
@palette { color: #9a4f1e; gray: warm }

:root {
  --font-heading: "Iowan Old Style", "Palatino Linotype", Palatino, Charter, Georgia, serif;
  --background: light-dark(#faf6ee, #191613);
  --tray: light-dark(#efe6d4, #2a241d);
  --tray-edge: light-dark(#d9cab0, #453b2f);
}

main.flow > section { border-color: var(--tray-edge) }
.shell nav .badge { background: var(--primary); color: var(--primary-foreground) }
h2, h3 { font-family: var(--font-heading); font-size: 1.2rem }
.brand { font-family: var(--font-heading); font-size: 1.15rem; white-space: nowrap }
.brand svg.sketch { width: 1.9rem; height: 1.9rem }
.own-account { display: flex; align-items: center; gap: 0.5rem; margin-inline-start: auto; color: inherit; text-decoration: none }
/* On a tablet, the links need the whole bar. */
@media (48rem <= width < 64rem) { .brand > span, .own-account > .wide-only { display: none } }
.empty svg.sketch { width: 4rem; height: 4rem }
.top { align-items: start }
.with-aside { display: grid; gap: 1.25rem }
@media (min-width: 56rem) { .with-aside { grid-template-columns: 1fr 25rem } }

.welcome { display: flex; flex-wrap: wrap; place-content: center; align-items: center; gap: 2rem 5rem; min-height: 100dvh; padding: 1.5rem }
.welcome > div:first-child { flex: 0 1 28rem }
.welcome .sign-in { margin: 0 }
.welcome h1 { font-size: clamp(2rem, 8vw, 3rem) }
.welcome h1 + p { font-size: 1.15rem; color: var(--muted-foreground) }
.on-show { display: grid; grid-template-columns: repeat(5, 1fr); gap: 0.75rem; padding: 1rem; border: 1px solid var(--tray-edge); border-radius: var(--radius); background: var(--tray) }

.sign-in { width: 100%; max-width: 24rem; margin-inline: auto }
.signed-out { visibility: hidden }
.sign-in-again { width: 26rem; border: 0; background: none; box-shadow: none }
.sign-in-again[open] { display: grid; gap: 1rem }
.sign-in-again > .row { order: -1 }
.sign-in-again::backdrop { background: var(--background) }
fieldset[name=code] { display: contents }

.search { width: 100% }
@media (min-width: 50rem) { .search { max-width: 20rem } }
.catalog-number { font-family: var(--font-heading); font-weight: 600; white-space: nowrap }

.cards { display: grid; grid-template-columns: repeat(auto-fill, minmax(min(100%, 14rem), 1fr)); gap: 1rem }
.cards.wide-cards { grid-template-columns: repeat(auto-fill, minmax(min(100%, 22rem), 1fr)) }
.cards > .card { align-content: start; padding: 0.9rem }
.card hgroup { margin: 0; overflow-wrap: anywhere }
.card hgroup p { margin: 0; font-size: 0.85rem }
.card-head { display: flex; align-items: start; justify-content: space-between; gap: 0.5rem }
.card-head > .grow { flex: 1; margin-inline-start: 0.25rem }
.card-foot { display: flex; align-items: center; justify-content: space-between; gap: 0.75rem; margin-top: auto }
.card-foot > p { margin: 0 }
.card-foot > button, .card-head > .badge { flex: none }
.message { padding-inline-start: 0.6rem; border-inline-start: 2px solid var(--tray-edge); font-style: italic; white-space: pre-line; overflow-wrap: anywhere }

.newcomer { flex-wrap: wrap }
.newcomer > div { flex: 1 1 14rem }
