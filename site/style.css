@import "stet/look";
@import "./art.css";

/* Each part of the page has a section, which ends with how that part fits smaller windows. The
   classes on <main> say which screen is showing. Several sections speak of these windows:

   small      62rem wide or less, or 32rem tall or less
   upright    portrait, and 52rem wide or less
   flat       landscape, and 28rem tall or less
   narrow     34rem wide or less
   narrowest  22rem wide or less */

/* ---- Colors and the size of text ---- */

@palette { color: #cf402d; gray: cool }

:root { --radius: 0.75rem; --font-size: 1rem; --sign: #262a4a; --amber: #ffd22e }
body { background: #f3ede2; --paper: #fffdf8 }

@media (prefers-color-scheme: dark) {
  body { background: #17162a; --paper: #23223c; --border: #454468 }
  .swatch svg { border-radius: 0.4rem; background: #e9e5f5 }
}

/* A close-up and its words need 35.5rem by 20rem, or 20rem by 34.5rem upright. In a smaller window,
   everything shrinks to fit. */
:root { font-size: min(1rem, 100vw / 35.5, 100svh / 20) }

@media (orientation: portrait) {
  :root { font-size: min(1rem, 100vw / 20, 100svh / 34.5) }
}

/* ---- The frame: the header, the stage and where the panel goes ---- */

main {
  display: grid;
  grid-template: auto minmax(0, 1fr) / minmax(0, 1fr) 24rem;
  gap: 1rem;
  box-sizing: border-box;
  max-width: 90rem;
  height: min(100dvh, 56rem);
  margin: auto;
  padding: 1rem;
}

main > header {
  grid-column: 1 / -1;
  display: flex;
  align-items: center;
  justify-content: space-between;
  gap: 0.5rem 1rem;
  padding: 0.5rem 0.5rem 0.5rem 1.25rem;
  border-radius: 1rem;
  background: var(--sign);
  color: white;
}

h1 { margin: 0; color: var(--amber); font-size: 1.6rem; font-weight: 800; line-height: 1.1 }
h1 span { color: white; font-weight: 400; white-space: nowrap }

#stage { grid-area: 2 / 1; width: 100%; height: 100%; border-radius: 1rem; user-select: none }

/* A small window has less to spare. At every size the panel scrolls and the page doesn't, so no
   glimpse is shown out of sight. */
@media (max-width: 62rem), (max-height: 32rem) {
  main { grid-template-columns: minmax(0, 1fr) 21rem; gap: 0.5rem; padding: 0.5rem }
  main > header { padding: 0.3rem 0.3rem 0.3rem 1rem }
  h1 { font-size: 1.2rem }
}

/* An upright window has the panel under the stage, and the queue under the title. */
@media (max-width: 52rem) and (orientation: portrait) {
  main { grid-template: auto min(92vw, 44dvh) minmax(0, 1fr) / minmax(0, 1fr); height: 100dvh }
  main > header { flex-direction: column; gap: 0.3rem; padding: 0.5rem 0.3rem 0.3rem }
}

/* A flat window has no height for a second line of title. */
@media (max-height: 28rem) and (orientation: landscape) {
  h1 { font-size: clamp(1rem, 2.5vw, 1.2rem) }
}

/* The desk comes forward when the stage is too narrow for it. */
@media (max-aspect-ratio: 3 / 2) {
  .desk { translate: -48px 62px }
}

/* ---- The queue ---- */

.queue { display: flex; gap: 0.25rem }

.queue button {
  display: grid;
  grid-template-columns: auto auto;
  align-items: center;
  gap: 0 0.4rem;
  width: auto;
  padding: 0.3rem 0.6rem 0.3rem 0.3rem;
  border-radius: 0.7rem;
  color: white;
  font-size: 0.8rem;
  line-height: 1.2;
  white-space: nowrap;
}

.queue button:hover { background: #fff2 }
.queue button[aria-pressed="true"] { background: #fff2; box-shadow: inset 0 0 0 2px var(--amber) }
.queue .portrait { grid-row: span 2; width: 2.5rem; height: 2.5rem; border-radius: 0.5rem; background: #c4e6f5 }
.portrait .shifty { animation: none }

/* In a small window, smaller portraits keep the header low. */
@media (max-width: 62rem), (max-height: 32rem) {
  .queue button { padding: 0.2rem 0.4rem 0.2rem 0.2rem; font-size: 0.7rem }
  .queue .portrait { width: 2rem; height: 2rem }
}

/* Five travelers fit across a narrow window only with their words under their portraits. The list
   then needs that height more. */
@media (max-width: 34rem) {
  .queue button { grid-template-columns: auto; justify-items: center; padding: 0.25rem 0.5rem 0.1rem }
  .arranging .queue { display: none }
}

/* On a short phone, so does all the rest of a round. */
@media (max-height: 44rem) and (orientation: portrait) {
  .under-way .queue { display: none }
}

/* Here the queue fits beside the title only without its portraits. */
@media (max-width: 39rem) and (orientation: landscape) {
  .queue button { grid-template-columns: auto; padding-inline: 0.4rem }
  .queue .portrait { display: none }
}

/* ---- The panel, as every screen has it ---- */

.panel {
  display: flex;
  flex-direction: column;
  min-height: 0;
  border-radius: 1rem;
  background: var(--paper);
  --inset: 1.25rem;
  --gap: 0.6rem;
}

/* Each screen has its own sheet to scroll, which stops short of its buttons. */
.sheet {
  display: flex;
  flex: 1;
  flex-direction: column;
  gap: var(--gap);
  padding: var(--inset) var(--inset) 0.5rem;
  overflow-y: auto;
  scroll-padding-block: 0.5rem;
  border-radius: 1rem;
  outline-offset: -2px;
}

.sheet-end { flex: none; margin-top: calc(-1 * var(--gap)) }

/* The strip is there even when it's empty, so the list doesn't move under a held garment. */
.more { display: flex; flex: none; justify-content: end; height: 1.1rem; margin: 0.15rem var(--inset) -0.15rem }

.more span {
  display: flex;
  align-items: center;
  padding-inline: 0.6rem 0.4rem;
  border-radius: 1rem;
  background: var(--amber);
  color: var(--sign);
  font-size: 0.75rem;
  font-weight: 700;
}

.panel :is(h2, h3, p, ol, ul, dl) { margin: 0 }
.panel h2 { font-size: 1.5rem; font-weight: 800; line-height: 1.15 }
.panel h2:focus { outline: none }
.panel .lead { font-size: 1.1rem }
.panel .caption { font-size: 1.3rem; line-height: 1.45 }

.panel > footer { display: flex; flex-wrap: wrap; gap: 0.5rem; padding: 0.4rem var(--inset) var(--inset) }
.panel > footer p { width: 100%; font-size: 0.9rem }
.panel > footer button { flex: 1; min-height: 2.9rem; font-size: 1rem; font-weight: 700; white-space: nowrap }
.panel > :is(.turn-buttons, .practice-buttons) button { gap: 0.25rem; padding-inline: 0.4rem; font-size: 0.9rem }

.stars { color: var(--amber) }
.practice { padding: 0.1rem 0.5rem; border-radius: 0.4rem; background: var(--amber); color: var(--sign) }

/* In a small window, tighter text leaves less to scroll. */
@media (max-width: 62rem), (max-height: 32rem) {
  .panel { --inset: 0.9rem; --gap: 0.45rem }
  .panel h2 { font-size: 1.2rem }
  .panel :is(.lead, .caption) { font-size: 1rem }
}

/* ---- The introduction ---- */

.practice-note { font-size: 0.85rem }
.link-note { color: var(--primary-text); font-size: 0.85rem; font-weight: 700; line-height: 1.2 }
.practice-buttons small { flex: 1; align-self: center; font-size: 0.78rem; line-height: 1.2 }

.panel .steps { display: grid; gap: 1.1rem; margin-top: 1rem; padding: 0; list-style: none; counter-reset: step }
.steps li { position: relative; margin: 0; padding-left: 3rem; counter-increment: step }
.steps strong { display: block }

.steps li::before {
  content: counter(step);
  position: absolute;
  left: 0;
  width: 2.2rem;
  border-radius: 0.5rem;
  background: var(--amber);
  color: var(--sign);
  font-weight: 800;
  line-height: 2.2rem;
  text-align: center;
}

/* All three steps are in sight in any window, and each of these four makes more room for them.
   First the steps close up. */
@media (max-width: 62rem), (max-height: 44rem) {
  .panel .steps { gap: 0.5rem; margin: 0; font-size: 0.85rem; line-height: 1.3 }
  .steps strong { display: inline; margin-right: 0.4rem }
  .steps li { padding-left: 2.1rem }
  .steps li::before { width: 1.6rem; line-height: 1.6rem }
}

/* In a short window the line about the fee shrinks, and gives way to any note. */
@media (max-height: 44rem) {
  .introducing .panel .lead { font-size: 0.9rem; line-height: 1.3 }
  :is(.link-note, .practice-note) + .lead { display: none }
  .panel h2:has(+ .link-note + .practice-note) { font-size: 0.85rem } /* One line, to fit both notes. */
}

/* In an upright window the stage gives up some of its height. */
@media (max-width: 52rem) and (orientation: portrait) {
  main.introducing { grid-template-rows: auto minmax(0, min(92vw, 44dvh)) minmax(min-content, 1fr) }
}

/* In a flat window it gives up some of its width, and everything is tighter still. */
@media (max-height: 28rem) and (orientation: landscape) {
  main.introducing { grid-template-columns: minmax(0, 1fr) 26rem }
  .introducing .sheet { gap: 0.25rem; padding-block: 0.5rem 0 }
  .introducing .panel :is(.lead, .steps) { gap: 0.25rem; font-size: 0.8rem; line-height: 1.25 }
  .introducing .panel > footer { padding-bottom: 0.5rem }
  .introducing .panel > footer button { min-height: 2.4rem }
}

/* ---- The words about a close-up, in the turn and at a replay ---- */

.turn-heading { display: flex; align-items: center; justify-content: space-between; gap: 0.5rem }
.photos-left { display: flex; align-items: center; gap: 0.3rem; font-size: 0.85rem; font-weight: 600; white-space: nowrap }

.meters { display: flex; gap: 0.25rem }
.meters span { flex: 1; height: 0.5rem; overflow: hidden; border-radius: 1rem; background: #8884 }
.meters i { display: block; height: 100%; background: var(--primary) }

.evidence { display: grid; gap: 0.25rem; padding: 0.9rem 1rem; border: 2px solid var(--primary); border-radius: 0.75rem; --swatch: 3.5rem }
.evidence h3 { font-size: 0.95rem; color: var(--primary-text) }
.evidence h3 span { white-space: nowrap }
.evidence em { padding-left: calc(var(--swatch) + 0.6rem) }

/* In a small window, smaller pictures leave room for the explanation. */
@media (max-width: 62rem), (max-height: 32rem) {
  .panel .evidence { gap: 0; padding: 0.5rem 0.8rem; --swatch: 2rem }
}

/* Where the panel is short, the words about a close-up come before anything that can wait. */
@media (max-height: 36rem), (max-height: 50rem) and (orientation: portrait) {
  .glimpsing .turn-buttons p { display: none }
  .evidence > :not(h3) { display: none } /* The stage has the same two pictures. */
}

/* The turn's three buttons share a row in the narrowest window only without their icons. */
@media (max-width: 22rem) {
  .turn-buttons svg { display: none }
}

/* ---- The list, and the checklist of the undressing ---- */

.end-mark { display: flex; justify-content: space-between; gap: 0.5rem; color: var(--muted-foreground); font-size: 0.78rem }
.end-mark b { letter-spacing: 0.06em; text-transform: uppercase }

.rack { display: grid; flex: none; gap: 0.25rem; padding: 0; list-style: none; --swatch: 2.1rem }

.rack > li {
  display: flex;
  align-items: center;
  gap: 0.5rem;
  box-sizing: border-box;
  height: 2.45rem;
  margin: 0;
  padding: 0 0.5rem;
  border: 1px solid var(--border);
  border-radius: 0.6rem;
  background: var(--paper);
}

/* A short list has room for larger rows. */
.rack:not(:has(li:nth-child(8))) > li { height: 3.5rem; --swatch: 3rem }
.rack > li > svg { width: 1.75rem }
.rack > .off { background: #2fa36b26 }
.rack > .knotted { border-color: var(--primary); background: #ff3b2f26 }
.rack > .pulling { border-color: #d9a400; background: #ffd22e40 }

/* A mark fits under its garment's name, so no row changes its height at a drop. */
.entry { position: relative; display: flex }
.entry:has(.mark) .swatch { padding-bottom: 0.9rem; line-height: 1 }
.entry:has(.mark) svg { margin-bottom: -0.9rem }
.mark { position: absolute; top: 52%; left: calc(var(--swatch) + 0.6rem); color: var(--primary-text); font-size: 0.75rem; line-height: 1.1; white-space: nowrap }
.rack > li:has(.mark) { border-color: var(--primary) }

/* The checklist scrolls by itself, so following a row doesn't take the heading out of sight. */
.checklist { flex: initial; overflow-y: auto; scroll-padding-block: 0.25rem 1.5rem }

/* The list's buttons share a row whatever they say, so the list doesn't move under a held garment. */
.arranging .panel > footer button { padding-inline: 0.5rem; font-size: 0.9rem; line-height: 1.1; white-space: normal }
.arranging .panel > footer button:not(.primary) { flex: none }

/* In an upright window the stage shrinks to a strip, since it has nothing to study. */
@media (max-width: 52rem) and (orientation: portrait) {
  main.arranging { grid-template-rows: auto 34vw minmax(0, 1fr) }
}

/* In the narrowest window, the longest mark needs the whole of its row. */
@media (max-width: 22rem) {
  .arranging .rack > li { gap: 0; padding-inline: 0 }
}

/* ---- The clues and their photos ---- */

.no-clues {
  grid-area: 2 / 1;
  place-self: end center;
  margin: 0.3rem;
  padding: 0.1rem 0.7rem;
  border-radius: 0.8rem;
  background: var(--paper);
  font-size: 0.8rem;
  text-align: center;
}

/* The clues have a column of their own. That leaves the stage too narrow for the desk in a window
   of any shape, so the desk comes forward. */
main.with-clues { grid-template-columns: minmax(0, 1fr) 15rem 24rem }
main.with-clues .desk { translate: -60px 62px }

.clues {
  display: flex;
  flex-direction: column;
  min-height: 0;
  padding-bottom: 0.5rem;
  border-radius: 1rem;
  background: var(--paper);
  --inset: 0.6rem;
  --gap: 0.4rem;
}

.clues :is(h3, h4, ol, li, p) { margin: 0 }
.clues h3 { font-size: 1rem }
.clues ol { display: grid; gap: var(--gap); padding: 0; list-style: none; font-size: 0.85rem; line-height: 1.2; --swatch: 1.9em }
.clues li { position: relative; box-sizing: border-box; padding: 0.35em 0.5em; border: 2px solid var(--amber); border-radius: 0.6rem }
.clues .replay { border-color: var(--primary) }
.clues h4 { font-size: 1em; font-weight: 800; line-height: inherit }
.clues small { display: block; font-size: 1em; font-weight: 400 }
.clues li p { display: grid; grid-template-columns: 2.2em auto; align-items: center; white-space: nowrap }
.clues .swatch { grid-column: 2; gap: 0.3em }

/* The whole of a photo's card opens it. */
.photo button { position: absolute; inset: 0; display: flex; align-items: start; justify-content: end; padding: 0.35em; border-radius: 0.5rem; font-size: 1.1rem }
.photo button:hover { background: #ffd22e22 }

.open-photo {
  grid-template-columns: minmax(0, 1fr) auto;
  align-items: center;
  gap: 0.5rem;
  box-sizing: border-box;
  width: min(100vw - 1rem, 100dvh - 4.5rem, 36rem);
  max-width: none;
  max-height: none;
  margin: auto;
  padding: 0.5rem;
}

.open-photo[open] { display: grid }
.open-photo > * { margin: 0 }
.open-photo h3 { padding-left: 0.3rem; font-size: 0.95rem; line-height: 1.2 }
.open-photo button { min-height: 2.75rem }
#photo { grid-column: 1 / -1; width: 100%; max-width: none; aspect-ratio: 1; border-radius: 0.5rem; user-select: none }

/* In a small window the clues take the stage's place. A photo shares the stage's clip path, which
   `display: none` would break. */
@media (max-width: 62rem), (max-height: 32rem) {
  main.with-clues { grid-template-columns: minmax(0, 1fr) 21rem }
  main.with-clues #stage { position: absolute; width: 0; height: 0 }
  .clues ol { font-size: 0.75rem; --swatch: 1.6em }
}

/* In an upright window they're a row, and one that's cut off at the edge shows that there are more. */
@media (max-width: 52rem) and (orientation: portrait) {
  main.with-clues { grid-template: auto auto minmax(0, 1fr) / minmax(0, 1fr) }
  .clues { padding: 0 }
  .clues .sheet { padding: 0.3rem }
  .clues ol { grid-auto-flow: column; grid-auto-columns: var(--clue-width, 37vw); width: max-content }
  .clues :is(h3, .more) { display: none }
}

/* A card needs more of a narrow window, to fit a garment's name. */
@media (max-width: 34rem) {
  .clues { --clue-width: 57vw }
}

/* ---- The boarding pass ---- */

.pass { flex: none; overflow: hidden; border: 2px solid var(--sign); border-radius: 0.75rem; background: #ffd22e22 }
.pass p { display: flex; align-items: center; justify-content: space-between; padding: 0.2rem 0.9rem; background: var(--sign); color: white; font-weight: 700 }
.pass .stars { font-size: 1.6rem }
.pass dl { display: flex; justify-content: space-between; gap: 0.5rem; padding: 0.7rem 0.9rem }
.pass dl > div { display: block }
.pass dt { font-size: 0.7rem; text-transform: uppercase }
.pass dd { margin: 0; font-size: 1.1rem; font-weight: 800 }
.pass .practice { margin-block: 0.35rem }

.really-worn { columns: 2; column-gap: 1.6rem; padding-left: 1.3rem; font-size: 0.78rem; --swatch: 1.7rem }
.really-worn li { margin: 0 0 0.2rem; break-inside: avoid }
.really-worn .swatch { gap: 0.25rem; vertical-align: middle }

.challenge { display: flex; align-items: center; gap: 0.75rem }
.challenge button { display: inline-flex; align-items: center; gap: 0.4rem }

/* Its five columns stay in one row, so their text shrinks in a small window, and again in the
   narrowest. */
@media (max-width: 62rem), (max-height: 32rem) {
  .pass dl { gap: 0.25rem; padding-inline: 0.6rem }
  .pass dt { font-size: 0.65rem }
  .pass dd { font-size: 0.95rem }
}

@media (max-width: 22rem) {
  .pass dt { font-size: 0.6rem }
  .pass dd { font-size: 0.85rem }
}

/* In an upright window the stage leaves room for the pass and the line under it. */
@media (max-width: 52rem) and (orientation: portrait) {
  main.boarded { grid-template-rows: auto min(92vw, 44dvh, 100dvh - 26.5rem) minmax(0, 1fr) }
}
