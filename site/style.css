@import "stet/look";

/* The colors are those of an old album, and the type is large, since many readers are in their eighties. */
@palette { color: #9a3f24; gray: warm }

:root {
  --font-size: 17px;
  --font-heading: "Iowan Old Style", "Palatino Linotype", Palatino, Charter, Georgia, serif;
  --background: light-dark(#fbf7f0, #191512);
}

.eyebrow {
  display: flex;
  gap: .5em;
  align-items: center;
  color: var(--primary-text);
  font-size: .8rem;
  font-weight: 650;
  letter-spacing: .07em;
  text-transform: uppercase;
}

/* Signing in */

.sign-in { width: 100%; max-width: 24rem; margin-inline: auto }
.signed-out { visibility: hidden }
.sign-in-again { width: 26rem; border: 0; background: none; box-shadow: none }
.sign-in-again[open] { display: grid; gap: 1rem }
.sign-in-again > .row { order: -1 }
.sign-in-again::backdrop { background: var(--background) }
fieldset[name=code] { display: contents }
