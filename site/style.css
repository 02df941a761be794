@import "stet/look";

@palette { color: #17656b; gray: warm }

:root {
  --font-sans: "Iowan Old Style", "Palatino Linotype", Palatino, Georgia, serif;
  --font-heading: var(--font-sans);
  --font-size: 17px;
  --radius: 8px;
  --paper: #fbf3e2;
  --paper-light: #fffaf0;
  --paper-dark: #efe3c9;
  --rule: #d8c8a6;
  --ink: #2a2433;
  --faint-ink: #665c56;
  --wax: #a5322a;
  --gold: #ffcf5c;
  --sea: #17656b;

  /* A device's own serif may be a broad one. This shrinks it, for words with no room to spare. */
  --tight-lettering: 0.46;
}

/* The page, and what every screen shares */

/* The page is always on paper, since the picture has its own night and day. */
body { background: var(--paper); color: var(--ink) }

/* The turtle stays in view while the words scroll beside her. */
.game {
  display: grid;
  grid-template-columns: minmax(0, 1fr) clamp(26rem, 42vw, 38rem);
  min-height: calc(100dvh - var(--top));
  color: var(--ink);
  background: var(--paper);
}

.scene {
  position: sticky;
  top: var(--top);
  height: calc(100dvh - var(--top));
  background: #0d1636;
  color: var(--paper);
}

.scene > canvas { display: block; width: 100%; height: 100% }
.scene > canvas:focus-visible { outline: 3px solid var(--gold); outline-offset: -3px }

.scene > header {
  position: absolute;
  inset: 1rem 1.25rem auto 1.5rem;
  display: flex;
  gap: 0.4rem;
  align-items: center;
}

.scene h1 {
  flex: 1;
  color: inherit;
  font-size: clamp(1.2rem, 2.4vw, 1.9rem);
  text-shadow: 0 1px 8px rgb(10 20 50 / 0.6);
}

.scene > header > button {
  flex: none;
  min-height: 2rem;
  padding: 0 0.75rem;
  border: 1px solid rgb(251 243 226 / 0.3);
  border-radius: 1rem;
  background: rgb(13 22 54 / 0.6);
  color: inherit;
  font-size: 0.85rem;
}

.scene > header > button:hover { background: rgb(13 22 54 / 0.9) }

main { display: flex; flex-direction: column; gap: 0.8rem; min-width: 0; padding: 1.4rem 1.75rem 0 }
main :is(p, h2, h3, dl, ol, ul), .scene h1 { margin: 0 }
h2 { font-size: 1.9rem; line-height: 1.15 }
h2:focus { outline: none }
h3 { font-size: 1.15rem }
hgroup { display: grid; gap: 0.1rem }
.lead { font-size: 1.08rem; line-height: 1.4 }
.omen { color: var(--faint-ink); font-style: italic; line-height: 1.35 }

.eyebrow {
  color: var(--wax);
  font-size: 0.75rem;
  font-weight: 600;
  letter-spacing: 0.09em;
  text-transform: uppercase;
}

.figures, .estimates {
  display: flex;
  gap: 0.75rem;
  padding: 0.45rem 0;
  border-block: 1px solid var(--rule);
  text-align: center;
}

:is(.figures, .estimates) > div {
  display: flex;
  flex: 1;
  flex-direction: column-reverse;
  justify-content: flex-end;
}

:is(.figures, .estimates) dd { margin: 0; font-size: 1.25rem; font-weight: 700; line-height: 1.2 }

:is(.figures, .estimates) dt {
  color: var(--faint-ink);
  font-size: 0.85rem;
  font-weight: 400;
  line-height: 1.2;
}

.undo {
  flex: none;
  gap: 0.25rem;
  width: 4.9rem;
  height: 2.6rem;
  padding: 0;
  border: 1px solid var(--sea);
  background: var(--paper-light);
  font-size: 0.88rem;
}

/* A heading comes up beside Undo, and stays still when the draw takes Undo away. */
main > .undo { align-self: flex-end }
.undo + hgroup { margin-top: -3.4rem }
.undo + hgroup, hgroup:has(+ .charter) { margin-right: 5.3rem }

/* Keeping things in sight, between the warning above and the bar below */

/* sight.stet measures the two heights, which depend on how the words wrap. */
html { --top: 0px; --above-bar: calc(var(--bar-height, 0px) + 0.5rem) }
html:has(.unsaved) { --top: var(--warning-height, 0px) }

/* The warning is fixed above everything, which makes room for it. */
.unsaved {
  position: fixed;
  inset: 0 0 auto;
  z-index: 2;
  padding-block: 0.4rem;
  border-bottom: 1px solid var(--rule);
  border-radius: 0;
  font-size: 0.9rem;
  line-height: 1.3;
}

body::before { content: ""; display: block; height: var(--top) }

/* The button that moves the game on is always within reach. */
.actions {
  position: sticky;
  bottom: 0;
  display: flex;
  gap: 1rem;
  align-items: center;
  justify-content: space-between;
  margin: auto -1.75rem 0;
  padding: 0.7rem 1.75rem;
  border-top: 1px solid var(--rule);
  background: var(--paper-dark);
}

.actions:not(:has(button)) { position: static }
.actions:not(:has(button)) p { flex: none }
.actions p { color: var(--faint-ink); font-size: 0.9rem; line-height: 1.25 }
.actions button { flex: none; min-height: 2.7rem; padding-inline: 1.3rem; font-size: 1.05rem }
.actions button.link { flex: initial; padding: 0; font-size: 0.95rem; white-space: normal }

/* Whatever is scrolled to stops below the warning, and these stop a little lower. */
html { scroll-padding-top: var(--top) }
.turn > header { scroll-margin-top: 0.5rem }
#hindsight, #forecast { scroll-margin-top: 1rem }

/* It stops above the bar too, on every screen but the ballot. */
html:not(:has(.outlook)) { scroll-padding-bottom: var(--above-bar) }

/*
 * A browser scrolls when the focus goes into that padding, even to a button in the bar. On the
 * ballot, Tab has to go from a law to the seal and scroll nothing. So that screen has no padding,
 * and the things outside its bar keep their own distance.
 */
hgroup:has(~ .outlook) h2 { scroll-margin-bottom: var(--above-bar) }
.ballot input, .births, .faces button { scroll-margin-bottom: min(14rem, 70dvh) }

/* Writing the laws */

.ballot {
  display: grid;
  grid-template-columns: 1fr 1fr;
  gap: 0.4rem;
  margin: 0;
  padding: 0;
  border: 0;
}

.ballot legend {
  margin-bottom: 0.3rem;
  padding: 0;
  color: var(--faint-ink);
  font-size: 1rem;
  font-weight: 400;
}

.ballot legend strong { margin-right: 0.3rem; color: var(--ink); font-size: 1.1rem }

.ballot label {
  display: grid;
  grid-template-columns: auto 1fr;
  gap: 0 0.5rem;
  align-content: start;
  align-items: center;
  padding: 0.4rem 0.65rem;
  border: 1px solid var(--rule);
  border-radius: var(--radius);
  background: var(--paper-light);
  font-size: 1rem;
  line-height: 1.25;
  cursor: pointer;
}

.ballot label:hover { border-color: var(--sea) }

.ballot label:has(:checked) {
  border-color: var(--sea);
  background: #e2f0ea;
  box-shadow: 0 0 0 1px var(--sea);
}

.ballot input { grid-column: 1; margin: 0 }
.ballot label :is(strong, small) { grid-column: 2; margin: 0; padding: 0 }
.ballot small { color: var(--faint-ink); font-size: 0.85rem }

.fine-print {
  grid-column: 1 / -1;
  padding-left: 0.7rem;
  border-left: 3px solid var(--sea);
  font-size: 0.92rem;
  line-height: 1.35;
}

.fine-print:empty { margin-top: -0.4rem; border-color: transparent }

/* Room is kept for the last law's fine print, or it would open underneath the button. */
.ballot:last-of-type .fine-print { min-height: 4.1em }

/* The forecast */

/* The totals ride with the button. They keep their room, so a tick never makes them cover it. */
.outlook {
  z-index: 1;
  display: grid;
  grid-template: "totals totals totals" "hold held held" "status status seal" / auto 1fr auto;
  gap: 0.25rem 0.5rem;
  order: 1;
  padding-block: 0.4rem;
}

.outlook .totals { display: grid; grid-area: totals; align-items: center; min-height: 2.6rem }
.outlook .totals > p { font-style: italic; text-align: center }
.outlook .estimates { gap: 0; padding: 0; border: 0; white-space: nowrap }
.outlook .held { grid-area: held; font-size: 0.82rem; line-height: 1.2 }
.outlook [role="status"] { grid-area: status }
.outlook .primary { grid-area: seal }

/* It's on the far side from the seal, so that a slip of the finger can't seal the laws. */
.outlook button.hold {
  grid-area: hold;
  min-height: 2rem;
  padding-inline: 0.5rem;
  border: 1px solid var(--sea);
  background: var(--paper-light);
  font-size: 0.88rem;
}

/* It shares the totals' row, so the bar is no taller for it. */
.outlook:has(.jump) .totals { margin-right: 3rem }

.outlook button.jump {
  grid-area: totals;
  justify-self: end;
  width: 2.9rem;
  height: 2.6rem;
  min-height: 0;
  font-size: 0.8rem;
  font-size-adjust: var(--tight-lettering);
  line-height: 1.2;
}

.change { color: var(--faint-ink); font-size: 0.85rem; font-weight: 700 }
.change.better { color: var(--sea) }
.change.worse { color: var(--wax) }

#forecast { outline: none }
.foresight { grid-template-columns: minmax(0, 1fr); margin-bottom: 0.5rem }
.foresight h4 { margin: 0.5rem 0 0; font-size: 1rem }

#spread { width: 100%; height: 12rem; border-radius: var(--radius); background: var(--paper-light) }

/* The six columns fit the narrowest phone, and their heading passes under whatever is stuck. */
.births { isolation: isolate }
.births table { width: 100%; min-width: 0; font-size: 0.9rem }
.births :is(th, td) { padding: 0.2rem 0.3rem; line-height: 1.15; white-space: normal }
.births th { background: var(--paper-dark); color: var(--faint-ink); font-size: 0.82rem }
.births .change { display: block; font-size: inherit }

.gallery.faces button { grid-template-rows: auto auto auto 1rem }
.gallery.faces b { color: var(--ink); font-size: 0.88rem; line-height: 1 }
.faces .change { font-size: 0.78rem; line-height: 1.2 }
.prospects > h2 ~ * { margin-top: 0.6rem; line-height: 1.3 }
.prospects .figures { gap: 0.4rem }
.openings { padding: 0; list-style: none }

.openings li {
  display: grid;
  grid-template-columns: 1fr auto;
  margin: 0;
  padding: 0.25rem 0;
  border-bottom: 1px solid var(--rule);
  line-height: 1.2;
}

.openings small { grid-column: 1 / -1; color: var(--wax); font-size: 0.85rem }

/* The sealed laws, and the draw */

.charter {
  position: relative;
  padding: 1rem 1.1rem 1.6rem;
  border: 4px double var(--rule);
  background: var(--paper-light);
}

.charter ol {
  display: grid;
  gap: 0.5rem;
  padding-left: 1.8rem;
  list-style: upper-roman;
  font-size: 0.95rem;
  line-height: 1.35;
}

.wax {
  position: absolute;
  right: 1.8rem;
  bottom: -3.3rem;
  display: grid;
  place-items: center;
  width: 4.8rem;
  aspect-ratio: 1;
  border-radius: 48% 52% 47% 53% / 53% 48% 52% 47%;
  outline: 2px solid #7d211b;
  outline-offset: -9px;
  background: var(--wax);
  box-shadow: 0 2px 5px rgb(0 0 0 / 0.3);
  color: #f8d9c8;
  font-size: 0.9rem;
  font-style: italic;
  rotate: -12deg;
}

/* The seal hangs beside these words, so they wrap before they reach it. */
.charter + section > :is(h3, .omen) { margin-right: 7.5rem; text-wrap: balance }

@media (prefers-reduced-motion: no-preference) {
  .wax { animation: stamp 0.35s ease-in }
  .drawing li { animation: flicker 0.9s infinite alternate }
  .drawing li:nth-child(3n) { animation-delay: -0.6s }
  .drawing li:nth-child(5n + 2) { animation-delay: -1.2s }
}

@keyframes flicker {
  to { opacity: 0.3 }
}

/* If it started larger, it would pass the edge of a phone, which widens the page for good. */
@keyframes stamp {
  from { opacity: 0; scale: 1.7 }
}

/* Living a life */

.portrait { display: block; width: 100%; height: auto; border-radius: 6px }

.identity {
  display: grid;
  grid-template-columns: 6.5rem 1fr;
  gap: 1rem;
  align-items: start;
  line-height: 1.35;
}

.identity > div { display: grid; gap: 0.3rem }
.wish { color: var(--wax); font-style: italic }
.turn { display: grid; gap: 0.4rem }
.turn > header { display: flex; flex-direction: row-reverse; gap: 0.4rem; align-items: baseline }
.turn h3 { flex: 1; font-size: 1.3rem }
.turn h3:focus { outline: none }
.offers { display: grid; gap: 0.5rem; padding: 0.2rem 0 0; list-style: none }
.offers li { margin: 0 }

.offer {
  display: grid;
  grid-template-columns: 1fr auto;
  gap: 0.1rem 0.5rem;
  width: 100%;
  height: auto;
  padding: 0.6rem 0.9rem;
  border: 1px solid var(--sea);
  background: var(--paper-light);
  color: var(--ink);
  font-size: 1.08rem;
  font-weight: 400;
  line-height: 1.3;
  text-align: left;
  white-space: normal;
}

.offer:enabled:hover { background: #e2f0ea }
.offer small { grid-column: 1 / -1; color: var(--faint-ink); font-size: 0.9rem }

/* A barred option keeps its full contrast, since why it's barred is the point of the game. */
.offer:disabled {
  border: 1px dashed #b9a67f;
  background: var(--paper-dark);
  box-shadow: none;
  opacity: 1;
}

.offer:disabled strong { color: var(--faint-ink); font-weight: 400; text-decoration: line-through }
.bar { display: flex; gap: 0.4rem }
.bar svg { flex: none; margin-top: 0.1rem }
.bar :is(b, svg) { color: var(--wax) }

.granted {
  display: flex;
  gap: 0.25rem;
  align-items: center;
  color: #7a5200;
  font-size: 0.85rem;
  font-style: italic;
}

.law-tags { display: flex; flex-wrap: wrap; gap: 0.35rem; padding: 0; list-style: none }

.law-tags li {
  margin: 0;
  padding: 0.1rem 0.65rem;
  border: 1px solid var(--rule);
  border-radius: 1rem;
  background: var(--paper-light);
  font-size: 0.85rem;
}

/* Lives that are over */

main > section { display: grid; gap: 0.45rem; margin-top: 0.3rem }
.biography { line-height: 1.4 }
.biography > .portrait { float: left; width: 7rem; margin: 0.25rem 1rem 0.3rem 0 }
.biography > p { margin: 0 0 0.5rem }

.ledger {
  display: flex;
  clear: both;
  margin: 0;
  padding: 0.35rem 0;
  border-radius: var(--radius);
  background: var(--paper-dark);
}

.ledger > div {
  position: relative;
  display: flex;
  flex: 1;
  flex-direction: column-reverse;
  justify-content: flex-end;
  text-align: center;
}

.ledger > div + div::before {
  content: "+" / "";
  position: absolute;
  top: 0.1rem;
  left: -0.3rem;
  color: var(--faint-ink);
}

.ledger > div.total::before { content: "=" / "" }
.ledger dt { color: var(--faint-ink); font-size: 0.78rem; font-weight: 400; line-height: 1.1 }
.ledger dd { margin: 0; font-size: 1.15rem }
.ledger .total :is(dt, dd) { color: var(--wax); font-weight: 700 }

.gallery {
  display: grid;
  grid-template-columns: repeat(8, minmax(0, 1fr));
  gap: 0.3rem 0.35rem;
  margin: 0;
  padding: 0;
  list-style: none;
}

.gallery li { margin: 0; text-align: center }

.gallery button {
  display: grid;
  grid-template-columns: minmax(0, 1fr);
  gap: 0;
  width: 100%;
  padding: 0;
  text-align: center;
  cursor: pointer;
}

.gallery span {
  display: block;
  overflow: hidden;
  font-size: 0.78rem;
  line-height: 1.5;
  text-overflow: ellipsis;
}

.gallery button:hover .portrait { outline: 2px solid var(--sea) }
.gallery .you .portrait { outline: 3px solid var(--wax) }
.gallery .you span { color: var(--wax); font-weight: 700 }
.gallery .drowned span::after { content: " †" }

/* A fortune goes below the face, where it hides nothing. */
.gallery b { place-self: center; min-width: 1.3rem; font-size: 0.75rem; line-height: 1.35 }

/*
 * On a screen it moves to the portrait's corner, however many lines the name takes. The forecast's
 * portraits are too small for that, since it would hide a red scarf.
 */
@media screen {
  .gallery:not(.faces) button > :is(.portrait, b) { grid-area: 1 / 1 }

  .gallery:not(.faces) b {
    place-self: end;
    border-radius: 6px 0;
    background: var(--ink);
    color: var(--paper);
  }
}

dialog { width: 36rem; background: var(--paper); color: var(--ink) }
dialog > * { margin: 0 }
dialog > * + * { margin-top: 0.6rem }
dialog .eyebrow + h2 { margin-top: 0.1rem }
.guide :is(p, li) { margin: 0; line-height: 1.35 }
.guide p + p { margin-top: 0.5rem }
.guide ul { padding-left: 1.2rem; list-style: disc }

.legend {
  display: flex;
  flex-wrap: wrap;
  gap: 0 0.9rem;
  justify-content: center;
  color: var(--faint-ink);
  font-size: 0.8rem;
}

.legend i {
  display: inline-block;
  width: 0.7rem;
  height: 0.7rem;
  margin-right: 0.25rem;
  border-radius: 2px;
}

.law-and-luck { padding-top: 0.45rem; border-top: 1px solid var(--rule); text-align: center }
.law-and-luck p { color: var(--faint-ink); font-size: 0.85rem; line-height: 1.2 }
.law-and-luck p b { color: var(--wax) }
.law-and-luck dl { padding-block: 0.1rem 0.6rem; border: 0 }
.law-and-luck .estimates { padding-bottom: 0 }

#chart {
  width: 100%;
  height: 16rem;
  border-radius: var(--radius);
  background: var(--paper-light);
  cursor: crosshair;
  /* A second tap shows a dot's next set of laws, so it mustn't zoom the page. */
  touch-action: manipulation;
}

.hindsight .segmented { display: flex; width: 100% }

.hindsight .segmented button {
  flex: auto;
  height: auto;
  padding-inline: 0.4rem;
  font-size: 0.9rem;
  line-height: 1.1;
  white-space: normal;
}

.comparison { display: grid; gap: 0.45rem; text-align: center }
.comparison .law-tags { justify-content: center }

/* This line keeps its room when it's empty, so that the chart stays still between clicks. */
.sharing { min-height: 1.35em }

.verdict b { color: var(--wax) }
.note { font-size: 0.88rem }

/* The book of five lives */

.game.finished { grid-template-columns: minmax(0, 1fr) }
.finished .scene { position: relative; top: 0; height: 19rem }
.finished main { gap: 1.5rem; width: 100%; max-width: 74rem; margin-inline: auto }

.finished .actions {
  position: static;
  justify-content: center;
  margin: 0;
  padding-bottom: 2.5rem;
  border: 0;
  background: none;
}

.preface { display: grid; gap: 0.7rem; max-width: 44rem; margin-inline: auto; text-align: center }
.preface h2 { font-size: 2.4rem }

.chapter {
  display: grid;
  grid-template-columns: 1fr 1fr;
  gap: 1rem 2.2rem;
  padding: 1.4rem;
  border: 1px solid var(--rule);
  border-radius: var(--radius);
  background: var(--paper-light);
  break-inside: avoid;
}

.chapter > div { display: flex; flex-direction: column; gap: 0.6rem; min-width: 0 }
.chapter h3 { margin-top: -0.5rem; font-size: 1.5rem }
.register summary { font-size: 1.1rem; cursor: pointer }

/* Small screens */

/* On a narrow screen the turtle goes above the words. */
@media screen and (max-width: 52rem) {
  .game { grid-template: auto 1fr / minmax(0, 1fr) }

  /* She has to fit between the warning and the bar, for the draw to be watched. */
  .scene, .finished .scene {
    position: relative;
    top: 0;
    height: min(82vw, 52dvh);
    min-height: min(15rem, 100dvh - var(--top) - 4.5rem);
  }

  .scene > header { inset: 0.5rem 0.6rem auto 1rem }
  .scene > header > button { padding: 0 0.55rem; font-size: 0.78rem }
  .scene h1 { font-size: 1.1rem }
  main { padding: 1rem 1rem 0 }
  h2 { font-size: 1.6rem }
  .actions { margin-inline: -1rem; padding-inline: 1rem }
  .chapter { grid-template-columns: minmax(0, 1fr); padding: 0.9rem }
}

@media screen and (max-width: 30rem) {
  .gallery { grid-template-columns: repeat(6, minmax(0, 1fr)) }
  .identity { grid-template-columns: 5rem 1fr; gap: 0.75rem; font-size: 0.95rem }
  .biography > .portrait { width: 5.5rem }
  :is(.figures, .estimates) dd { font-size: 1.05rem }
  .ballot label { gap: 0 0.35rem; padding-inline: 0.5rem }
  .hindsight .segmented button { font-size: 0.8rem }
  dialog { padding-inline: 1rem }
  .births { padding-inline: 0 }
  .births table { font-size: 0.8rem }
  .births :is(th, td) { padding-inline: 0.2rem }
  .births th { font-size: 0.7rem }

  .births :is(th, td), .outlook :is(dt, dd, p, button) { font-size-adjust: var(--tight-lettering) }
  .ballot label strong, .ledger dt { font-size-adjust: var(--tight-lettering) }
  .outlook .primary { padding-inline: 0.8rem }
  .outlook:has(.jump) .totals { margin-inline: -0.6rem 2.7rem }
  .outlook button.jump { margin-right: -0.7rem }
  .outlook .estimates > div { flex: auto }
  .outlook .estimates dt { font-size: 0.8rem }
}

/* A phone on its side has no height to spare. */
@media screen and (36rem <= width <= 52rem) and (max-height: 30rem) {
  .outlook { grid-template: "totals totals seal" "hold held status" / auto 1fr 11rem }
}

/* Paper */

@media print {
  html:has(.unsaved) { --top: 0px }
  .game { display: block }
  .scene button, .actions, .undo, .unsaved, .register:not([open]) { display: none }
  main, .finished main { display: block; padding-inline: 0; font-size: 0.8rem }
  .chapter { margin-top: 1rem; padding: 0.8rem; column-gap: 1rem }
  .ledger dt { font-size-adjust: var(--tight-lettering) }
  .legend i { print-color-adjust: exact }

  /* Each picture is printed as it was painted for the window, so it has to keep that shape. */
  canvas { object-fit: contain }

  /* A wide window's spare sea is cut off at the sides. */
  .scene > canvas { width: auto; max-width: 100%; height: 19rem; object-fit: cover }

  .scene, .finished .scene {
    position: static;
    display: flex;
    flex-direction: column-reverse;
    gap: 0.5rem;
    align-items: center;
    height: auto;
    background: none;
    color: inherit;
  }

  .scene > header { position: static }
  .scene h1 { text-shadow: none }

  /* Paper has no faces to pick, so each needs room for its whole name. */
  .gallery { grid-template-columns: repeat(auto-fill, minmax(3.2rem, 1fr)) }
}
