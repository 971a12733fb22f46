@import "stet/look";

@palette { color: #3f6b35; gray: warm }

:root {
  --font-heading: "Iowan Old Style", "Palatino Linotype", Palatino, Georgia, serif;
  --font-size: 15px;
  --radius: 10px;
  --grass: light-dark(#e3ebd0, #1f2a1b);
}

h1 { font-size: 1.9rem }
.shell > main.flow { max-width: 86rem }
@media (width >= 60rem) { .shell > header { padding-inline: max(2.5rem, 50vw - 40.5rem) } }
.brand { font-family: var(--font-heading); font-size: 1.15rem }
main.flow > section { border-top: 1px solid var(--border) }
nav .badge { background: #ffd477; color: #402a00; font-weight: 600 }
.blocked-plan { max-width: none }
.corrections { overflow-wrap: anywhere }
.refusal h1 { max-width: 30rem; margin-block: .5rem 1rem; font-size: 1.5rem }
.account-link { display: flex; align-items: center; gap: .5rem; color: inherit; text-decoration: none }
.account-forms { max-width: 52rem; align-items: start }
.person-actions { justify-content: end; flex-wrap: nowrap }

.family-dot { display: inline-block; flex: none; width: .7em; height: .7em; margin-inline-end: .4em; border-radius: 50% 0 }
.own-bed { display: flex; width: 100%; align-items: center; justify-content: space-between; padding: .6rem .8rem; border-radius: var(--radius); background: var(--muted) }
.own-bed small { display: block }
.pair { display: grid; grid-template-columns: 1fr 1fr; gap: .75rem }
.with-panel { display: grid; grid-template-columns: minmax(0, 1fr) 23rem; gap: 1.25rem; align-items: start }
.with-panel > aside { --gap: .7rem }
.card > header { margin: 0 }
@media (width < 60rem) { .with-panel { grid-template-columns: minmax(0, 1fr) } }

/* A bed is soil in a wooden frame. */
.patch > .bed {
  position: absolute;
  inset: 1px;
  display: flex;
  flex-direction: column;
  align-items: stretch;
  justify-content: start;
  gap: .1em;
  min-height: 0;
  padding: .3em .45em;
  overflow: hidden;
  border: .22em solid light-dark(#b9925f, #7a5f3c);
  border-radius: .5em;
  background: light-dark(#55402f, #35281e);
  color: #fdf6e9;
  font: inherit;
  text-align: start;
  white-space: normal;
}

.patch > .landmark {
  position: absolute;
  inset: 1px;
  display: flex;
  flex-direction: column;
  place-content: center;
  align-items: center;
  gap: .2em;
  min-height: 0;
  overflow: hidden;
  border-radius: .6em;
  background: light-dark(#d6cfb4, #3b392c);
  color: light-dark(#4a4532, #d3cfba);
  font: inherit;
}
.landmark svg { width: 1.8em; height: 1.8em }
@container ground (width < 30rem) { .landmark svg + span { display: none } }
.patch > .sight-tree { border-radius: 50%; background: light-dark(#b7d39a, #2d4525) }
.patch > .sight-water { border-radius: 3em; background: light-dark(#bddbe4, #244049) }

/* In the editor, the corner that's dragged mustn't be rounded away. */
.patch > button.landmark { border-end-end-radius: .3em }
.patch > [aria-pressed=true] { outline: .22em solid var(--foreground); outline-offset: .1em; z-index: 1 }

.sections { display: flex; gap: min(1.5rem, 4vw); overflow-x: auto; border-bottom: 1px solid var(--border) }
.sections a { padding-block: .5rem; color: var(--muted-foreground); font-weight: 500; text-decoration: none; white-space: nowrap }
.sections a[aria-current] { color: var(--foreground); box-shadow: inset 0 -2px var(--primary) }

.welcome { display: flex; flex-wrap: wrap; place-content: center; align-items: center; gap: 2rem 5rem; min-height: 100dvh; padding: 1.5rem; background: var(--grass) }
.welcome > :first-child { max-width: 26rem; font-size: 1.15rem }
.welcome > :first-child > svg { width: 3.5rem; height: 3.5rem; color: var(--primary-text) }
.welcome h1 { font-size: 2.6rem; line-height: 1.1 }
.welcome .sign-in { margin: 0 }

.sign-in { width: 100%; max-width: 24rem; margin-inline: auto }
.signed-out { visibility: hidden }
.sign-in-again { width: 26rem; border: 0; background: none; box-shadow: none }
.sign-in-again[open] { display: grid; gap: 1rem }
.sign-in-again > .row { order: -1 }
.sign-in-again::backdrop { background: var(--background) }
fieldset[name=code] { display: contents }
