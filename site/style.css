@import "stet/look";

/* The colors are those of an old album, and the type is large, since many readers are in their eighties. */
@palette { color: #9a3f24; gray: warm }

:root {
  --font-size: 17px;
  --font-heading: "Iowan Old Style", "Palatino Linotype", Palatino, Charter, Georgia, serif;
  --background: light-dark(#fbf7f0, #191512);
}

.eyebrow {
  display: flex;
  gap: .5em;
  align-items: center;
  color: var(--primary-text);
  font-size: .8rem;
  font-weight: 650;
  letter-spacing: .07em;
  text-transform: uppercase;
}

.place-and-years { display: grid; grid-template-columns: 1fr 7.5rem 7.5rem; gap: 1rem }
.notice { max-width: 34rem; margin: 3rem auto; justify-items: start; align-items: start }

@media (max-width: 40rem) {
  .place-and-years { grid-template-columns: 1fr 1fr }
  .place-and-years > :first-child { grid-column: 1 / -1 }
}

/* Signing in */

.sign-in { width: 100%; max-width: 24rem; margin-inline: auto }
.signed-out { visibility: hidden }
.sign-in-again { width: 26rem; border: 0; background: none; box-shadow: none }
.sign-in-again[open] { display: grid; gap: 1rem }
.sign-in-again > .row { order: -1 }
.sign-in-again::backdrop { background: var(--background) }
fieldset[name=code] { display: contents }
