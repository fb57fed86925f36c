@import "stet/look";

/* The colors are those of an old album, and the type is large, since many readers are in their eighties. */
@palette { color: #9a3f24; gray: warm }

:root {
  --font-size: 17px;
  --spacing: 4.5px;
  --font-heading: "Iowan Old Style", "Palatino Linotype", Palatino, Charter, Georgia, serif;
  --background: light-dark(#fbf7f0, #191512);
  --secondary: light-dark(#f1e9de, #352e28);
  --highlight: light-dark(#f8e7b8, #453914);
  --faded: light-dark(#b3a79b, #6f645a);
}

h1, h2, h3 { font-family: var(--font-heading); letter-spacing: -.01em; overflow-wrap: anywhere }
h2 { font-size: 1.35rem }

article.stack > * { margin-block: 0 }

/* On a tablet the bar has no room for the app's name, and then none for the icons. */
.brand span { line-height: 1.05 }
@media (48rem < width < 79rem) { .shell > header:has(nav) .brand span { display: none } }
@media (48rem < width < 64rem) { .shell > header nav svg { display: none } }
.shell > header > .row { flex: none; flex-wrap: nowrap }
.buttons { display: flex; flex: none; gap: .4rem }

.eyebrow {
  display: flex;
  gap: .5em;
  align-items: center;
  color: var(--primary-text);
  font-size: .8rem;
  font-weight: 650;
  letter-spacing: .07em;
  text-transform: uppercase;
}

.place-and-years { display: grid; grid-template-columns: 1fr 7.5rem 7.5rem; gap: 1rem }
.notice { max-width: 34rem; margin: 3rem auto; justify-items: start; align-items: start }

@media (max-width: 40rem) {
  .place-and-years { grid-template-columns: 1fr 1fr }
  .place-and-years > :first-child { grid-column: 1 / -1 }
}

/* Questions */
.reading { max-width: 46rem }
dialog.roomy { width: 44rem }
.search { width: 17rem }

.prose {
  max-width: 42rem;
  font: 1.12rem/1.6 var(--font-heading);
  white-space: pre-line;
  overflow-wrap: anywhere;
}

/* dir="auto" goes by a text's first letter, and this has each of its paragraphs go by its own. */
.prose, textarea, .request span, .draft dd { unicode-bidi: plaintext }
.prose:dir(rtl) { max-width: none }  /* so that it begins under its heading */

.background { border-inline-start: 3px solid var(--primary); font-style: italic }

.where-and-when {
  display: inline-flex;
  gap: .3em;
  align-items: center;
  color: var(--primary-text);
  font-size: .9rem;
  font-weight: 600;
}

.where-and-when svg { width: 1em; height: 1em }

.cards {
  display: grid;
  grid-template-columns: repeat(auto-fill, minmax(min(100%, 19rem), 1fr));
  gap: 1rem;
  padding: 0;
  list-style: none;
}

.cards > li { position: relative; display: flex; flex-direction: column; gap: .4rem; margin: 0 }
.cards > li:has(h2 a):hover { border-color: var(--primary) }
.cards h2 { margin: 0; font-size: 1.25rem; line-height: 1.3 }
.cards h2 a { color: inherit; text-decoration: none }
.cards h2 a::after { content: ""; position: absolute; inset: 0 }
.cards .witnesses { margin: auto 0 0; padding-top: .5rem; font-size: .9rem }

/* The family, and its places */
.people small, .newcomers small { white-space: normal }
.people strong a { color: inherit }
.people .badge { margin-inline-start: .5em; font-size: .8rem }
.newcomers > li { flex-wrap: wrap }
.newcomers > li > div { flex: 1 1 12rem }
.pencil-mark {
  display: flex;
  gap: .35em;
  align-items: center;
  color: var(--muted-foreground);
  font-size: .85rem;
  font-style: italic;
  white-space: normal;
}

.pencil-mark svg { flex: none; width: 1em; height: 1em }
.link-places { align-items: baseline }
.link-places > div { flex: 0 1 14rem }

/* The first screen, and visits */
.with-aside {
  display: grid;
  grid-template-columns: minmax(0, 1fr) 21rem;
  gap: 1.25rem;
  align-items: start;
}

.with-aside.aside-first { grid-template-columns: 21rem minmax(0, 1fr) }

.reminder {
  display: flex;
  flex-wrap: wrap;
  gap: .5rem 1rem;
  align-items: center;
  justify-content: space-between;
  padding: .75rem 1.25rem;
  border-radius: var(--radius);
  background: var(--highlight);
}

.reminder p { margin: 0 }
.reminder .button { background: var(--card) }
article .status { white-space: normal }
.person { display: flex; flex-wrap: wrap; gap: .75rem 1rem; align-items: center }
.person > div { flex: 1 1 12rem }
.person :is(h1, h2, p) { margin: 0 }
.person .avatar { width: 3.25rem; height: 3.25rem; font-size: 1.2rem }
.best-visit { border-top: 4px solid var(--primary) }
.best-visit h2 { font-size: 2rem }
.later-visit .eyebrow { color: var(--muted-foreground) }
.coverage { font: 1.25rem var(--font-heading) }
.covered { padding: 0; list-style: none }

.covered li {
  display: flex;
  flex-wrap: wrap;
  gap: 0 1rem;
  justify-content: space-between;
  max-width: none;
  margin: 0;
  padding-block: .5rem;
  border-top: 1px solid var(--border);
}

.covered a, article h2 a { color: inherit; text-decoration: none }
.covered a:hover, article h2 a:hover { text-decoration: underline }
.tally { display: grid; gap: .4rem }
.tally > div { display: flex; gap: 1rem; align-items: baseline; justify-content: space-between }
.tally dt { color: var(--muted-foreground); font-weight: normal }
.tally dd { margin: 0; font: 600 1.6rem var(--font-heading) }
.prompt { --gap: .8rem }
.prompt > .row + h2 { margin-top: -.5rem }
.prompt form, .prompt form > div { width: 100%; max-width: none }
.day > div { flex: 1 1 9rem }

@media (max-width: 56rem) {
  .with-aside, .with-aside.aside-first { grid-template-columns: minmax(0, 1fr) }
  .planning { order: -1 }
}

/* Answers */
.count {
  min-width: 1.35rem;
  padding-inline: .3rem;
  border-radius: 1rem;
  background: var(--primary);
  color: var(--primary-foreground);
  font-size: .78rem;
  font-weight: 600;
  line-height: 1.35rem;
  text-align: center;
}

@media (max-width: 48rem) {
  nav a:has(.count) { position: relative }
  .count { position: absolute; top: 0; left: calc(50% + .4rem) }
}
.my-turn { border-inline-start: 4px solid var(--primary) }
.privacy { display: flex; gap: .45em; font-size: .9rem }
.privacy svg { flex: none; margin-top: .2em }
.request { display: block }
.request span { display: inline-block; vertical-align: top; white-space: pre-line }
.words, .in-book { font-size: 1.2rem }
.prompt > h3.eyebrow { margin-block: .3rem -.7rem; font-family: inherit }
.question-changed { --gap: .4rem; display: flex; flex-direction: column }
.question-changed > * { margin: 0 }
textarea.prose { width: 100%; max-width: none; min-height: 6rem; white-space: pre-wrap }

/* The book */
.book { padding: clamp(1.25rem, 5vw, 3.5rem) }
.chapter { display: grid; grid-template-columns: 10rem minmax(0, 1fr); gap: .5rem 2rem }

.chapter + .chapter {
  margin-top: 2.25rem;
  padding-top: 2.25rem;
  border-top: 1px solid var(--border);
}

.chapter h2 { font-size: 1.65rem; line-height: 1.2 }
.when { display: grid; align-content: start; margin: 0; color: var(--muted-foreground) }
.when strong { color: var(--primary-text); font: 600 1.65rem/1.2 var(--font-heading) }
.quote { display: grid; grid-template-columns: minmax(0, 1fr); gap: .4rem; margin: 0 }
.quote > * { margin: 0 }
.quote figcaption { color: var(--muted-foreground); font-size: .9rem }

@media (max-width: 44rem) {
  .chapter { grid-template-columns: minmax(0, 1fr) }
}

@media print {
  .screen-only { display: none }
  .book { padding: 0; border: 0; break-inside: auto }
}

/* Charts of years. Each row has a name, and then a track that its spans are placed along. */
.timeline { --names: 14rem; --stay: var(--faded) }

.axis {
  position: relative;
  height: 1.6rem;
  margin-inline-start: var(--names);
  color: var(--muted-foreground);
  font-size: .78rem;
}

.axis span {
  position: absolute;
  padding-inline-start: .25rem;
  border-inline-start: 1px solid var(--border);
}

.lifeline {
  display: grid;
  grid-template-columns: var(--names) 1fr;
  border-top: 1px solid var(--border);
}

.lifeline > p { margin: 0; padding: .55rem .75rem .55rem 0; line-height: 1.3 }
.lifeline small { display: block; color: var(--muted-foreground) }
.lifeline.witness, .legend .stay { --stay: var(--primary) }
.track { position: relative; min-height: 2.6rem }
.track > * { position: absolute; top: calc(50% - .75rem); height: 1.5rem }
.track > .asked-years { top: 0; height: 100% }
.asked-years { background: var(--highlight) }
.stay { border-radius: .3rem; background: var(--stay) }

.stay span {
  position: relative;
  z-index: 1;
  display: block;
  overflow: hidden;
  padding-inline: .45rem;
  font-size: .8rem;
  line-height: 1.5rem;
  text-overflow: ellipsis;
  white-space: nowrap;
}

.stay[role=img] {
  background: color-mix(in oklab, oklch(65% .14 var(--hue)) 42%, var(--card));
  box-shadow: -2px 0 var(--card);
}

.place-0 { --hue: 40 }
.place-1 { --hue: 230 }
.place-2 { --hue: 140 }
.place-3 { --hue: 310 }
.place-4 { --hue: 90 }
.place-5 { --hue: 190 }
.place-6 { --hue: 0 }
.place-7 { --hue: 270 }

.infancy {
  pointer-events: none;
  background: repeating-linear-gradient(135deg, var(--card) 0 3px, transparent 3px 6px);
}

.legend {
  display: flex;
  flex-wrap: wrap;
  gap: .3rem 1.25rem;
  max-width: none;
  margin: 0;
  padding-top: .75rem;
  border-top: 1px solid var(--border);
  color: var(--muted-foreground);
  font-size: .82rem;
}

.legend i {
  display: inline-block;
  width: 1.4rem;
  height: .8rem;
  margin-inline-end: .4rem;
  border-radius: .2rem;
  vertical-align: -.1rem;
}

.legend .infancy { background-color: var(--stay) }
.timeline details { margin-top: .75rem }
.stays { display: grid; grid-template-columns: repeat(auto-fill, minmax(14rem, 1fr)); gap: 1rem }
.stays ul { margin: .25rem 0 0; padding: 0; list-style: none }

@media (max-width: 40rem) {
  .search { width: 100% }
  [role=tab] { font-size: .88rem }
  .brand span { font-size: .95rem }
  .homes > li > div { flex-basis: 6rem }
  .homes button { padding-inline: .5rem }
  .timeline { --names: 0rem }
  .lifeline { grid-template-columns: 1fr }
  .axis span:nth-child(even) { display: none }
}

/* A card to join by */
.joining-card > * { margin: 0; overflow-wrap: anywhere }
.card-code { font: 600 clamp(1rem, 4.6vw, 2rem) ui-monospace, monospace; user-select: all }
.card-link { user-select: all }

/* Signing in */

.sign-in { width: 100%; max-width: 24rem; margin-inline: auto }
.signed-out { visibility: hidden }
.sign-in-again { width: 26rem; border: 0; background: none; box-shadow: none }
.sign-in-again[open] { display: grid; gap: 1rem }
.sign-in-again > .row { order: -1 }
.sign-in-again::backdrop { background: var(--background) }
fieldset[name=code] { display: contents }
