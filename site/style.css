@import "stet/look";

@palette { color: #5468d4 }

:root {
  --radius: 12px;
  --font-sans: ui-rounded, system-ui, sans-serif;
  --font-heading: var(--font-sans);
  --space: #0a0e22;
  --glass: rgb(24 31 64 / 0.88);
  --edge: #323d69;
  --soft: #aeb8e0;
  --sun: #ffc53d;
  --water: #6fd3ff;
  --safe: #5dffb5;
  --alarm: #ff6b6b;
  --rival: #ff5cf0;
  background: var(--space);
}

/* The stars are three grids whose sizes share no factor, so they never seem to repeat. */
.game {
  --border: var(--edge);
  background:
    radial-gradient(1px 1px at 30px 50px, #fff9, transparent) 0 0 / 157px 131px,
    radial-gradient(1px 1px at 140px 20px, #fffc, transparent) 0 0 / 233px 197px,
    radial-gradient(2px 2px at 80px 170px, #bcdbff, transparent) 0 0 / 419px 337px,
    radial-gradient(circle at 32% 45%, #1f2260, transparent 65%),
    var(--space);
  display: grid;
  grid-template-columns: minmax(0, calc(100dvh - 1rem)) minmax(20rem, 26rem);
  gap: 1.5rem;
  justify-content: center;
  align-items: center;
  min-height: 100dvh;
  padding: 0.5rem 1.5rem 0.5rem 0.5rem;
}

.stage { position: sticky; top: 0.5rem; bottom: 0.5rem; container-type: inline-size }

canvas { display: block; width: 100%; height: auto; aspect-ratio: 1 }

#deck { user-select: none; -webkit-tap-highlight-color: transparent }
#deck:focus-visible { outline: 1px dashed #56628f; outline-offset: -1px; border-radius: 20px }
#deck.live { cursor: pointer }

/* Once the browser takes one finger for a scroll, it reports no other until they've all lifted. */
.stage:has(.live) { touch-action: none }

.panel {
  container-type: inline-size;
  display: grid;
  grid-template-columns: minmax(0, 1fr);
  gap: 0.8rem;
  padding: 1.25rem 1.5rem;
  border: 1px solid var(--edge);
  border-radius: 20px;
  background: var(--glass);
}

.panel :is(h1, h2, h3, p, ul, ol, dl) { margin: 0 }

.portrait { flex: none; width: 2rem }

/* Each of the crew has a column, with their portrait above their back button. */
.roster { display: grid; grid: auto minmax(44px, 2.75rem) / auto-flow minmax(0, 1fr); gap: 0.3rem 0.4rem }
.roster .portrait { width: 3rem; max-width: 100% }

.roster button {
  display: grid;
  justify-items: center;
  gap: 0.1rem;
  height: auto;
  padding: 0.5rem 0;
  border: 2px solid transparent;
  background: #2a3460;
}

.roster button[aria-pressed="true"] { border-color: white; background: #44529a }

.roster .back {
  display: flex;
  gap: 0.15rem;
  padding: 0;
  border: 1px solid #56628f;
  color: var(--water);
  font-weight: 700;
  touch-action: manipulation;
}

.notice { min-height: 1.5em; color: var(--soft) }

.panel h1 {
  font-size: 0.8rem;
  letter-spacing: 0.08em;
  text-transform: uppercase;
  color: var(--water);
}
.panel h2 { font-size: 1.5rem; line-height: 1.2 }
.panel hgroup p, .hint { font-size: 0.875rem; color: var(--soft) }
.lead { font-size: 1.05rem; line-height: 1.45 }

button.go {
  height: auto;
  padding: 0.75rem 1.5rem;
  border: 0;
  border-radius: 2rem;
  background: var(--sun);
  box-shadow: 0 4px 0 #b3770a;
  color: var(--space);
  font-size: 1.05rem;
  font-weight: 700;
}

button.go:hover:enabled { background: #ffd76a }
button.go:active:enabled { translate: 0 3px; box-shadow: 0 1px 0 #b3770a }

.overlay {
  position: absolute;
  inset: 15%;
  display: grid;
  place-content: center;
  justify-items: center;
  gap: 1.25rem;
}
.lineup { display: flex }
.lineup .portrait { width: min(13vmin, 20cqw) }

.figures {
  display: grid;
  grid-auto-flow: column;
  grid-auto-columns: 1fr;
  grid-template-columns: none;
  gap: 0.5rem;
}
.figures div {
  display: block;
  padding: 0.5rem;
  border-radius: var(--radius);
  background: #0a0e2288;
  text-align: center;
}
.figures dt { font-size: 0.8rem; color: var(--soft) }
.figures dd { margin: 0; font-size: 1.5rem; font-weight: 700 }

.countdown {
  font-size: clamp(2.5rem, 12vmin, 6rem);
  font-weight: 800;
  line-height: 1;
  text-align: center;
}
.countdown.urgent { color: var(--alarm) }

.legend {
  display: flex;
  flex-wrap: wrap;
  align-items: center;
  gap: 0 0.5rem;
  font-size: 0.8rem;
  color: var(--soft);
  white-space: nowrap;
}
.legend .ramp {
  flex: 1;
  height: 0.7rem;
  border-radius: 1rem;
  outline: 1px solid var(--edge);
  background: linear-gradient(to right, #0e0c34, #441874, #90287e, #dc4a64, #fa905c, #fdde96);
}
.legend .frame {
  width: 0.9rem;
  height: 0.9rem;
  margin-left: 0.5rem;
  border: 2px solid var(--safe);
  border-radius: 4px;
}
.legend .rival { margin-left: 0; border-color: var(--rival); background: #ffe3fc }

.verdict { display: flex; align-items: center; gap: 0.6rem; font-weight: 700 }

.stars { display: inline-flex; gap: 2px; vertical-align: middle; color: #56628f }
.stars svg { display: block; width: 1.25em; height: 1.25em }
.stars .earned svg { color: var(--sun); fill: currentColor }

.panel .ledger { border: 0; background: none; --row-background: transparent }
.panel .ledger :is(th, td) {
  height: 2rem;
  padding: 0 0.35rem;
  background: none;
  box-shadow: none;
  font-size: 0.85rem;
}
.panel .ledger th { color: var(--soft) }
.ledger .portrait { width: 1.6rem }
.ledger .who { display: flex; align-items: center; gap: 0.25rem }
.ledger .spot { color: var(--soft); font-size: inherit }
.ledger .spot b { color: white }
.ledger .spot.best b, .ledger .perfect { color: var(--safe) }

.probe {
  padding: 0.6rem 0.75rem;
  border-radius: var(--radius);
  background: #0a0e2288;
  font-size: 0.85rem;
}
.probe ul { display: grid; gap: 0.25rem; padding: 0.35rem 0 0; list-style: none }
.probe :is(header, li) { display: flex; align-items: center; gap: 0.5rem; margin: 0 }
.probe header :is(h3, b) { font-size: 1rem }
.probe small { color: var(--soft) }
.probe b { margin-left: auto }
.probe li b { font-weight: 400 }
.probe .water { color: var(--water); font-size: 0.78rem }
.probe .sun { padding: 0 0.4rem; border-radius: 1rem; color: var(--space); font-weight: 700 }

.ledger button.link { color: var(--water); font-size: inherit }
.ledger button.link[aria-pressed="true"] {
  background: none;
  color: var(--sun);
  font-weight: 700;
  text-decoration: none;
}

.flares :is(th:first-child, th:first-child *, button.link) {
  height: auto;
  white-space: normal;
  text-align: start;
}
.flares bdi {
  display: block;
  width: fit-content;
  max-width: 4rem;
  margin-left: auto;
  overflow: clip;
  color: var(--rival);
  text-overflow: ellipsis;
  white-space: nowrap;
}

#look-back {
  display: grid;
  grid-template-columns: minmax(0, 1fr);
  gap: 0.5rem;
  scroll-margin: 0.5rem;
}
#look-back h3 { font-size: 1rem }

.total { color: var(--soft); line-height: 1 }
.total b { color: var(--sun); font-size: 3rem }

.masthead { display: flex; align-items: center; margin-bottom: -0.6rem }
.masthead h1 { flex: 1 }
.masthead.large { align-items: start; margin: 0 }
.masthead.large h1 {
  font-size: clamp(1.4rem, 5vmin, 2.4rem);
  font-weight: 800;
  line-height: 1.05;
  letter-spacing: -0.02em;
  text-transform: none;
}

.lead b { color: var(--sun) }

.replay { font-size: 0.875rem; color: var(--sun) }
.panel button + .replay { margin-top: -0.3rem; text-align: center; text-wrap: balance }

/* A link is one long word. A name may be too, or have accents piled high. */
.toast, .panel bdi { overflow-wrap: anywhere }
.panel :is(p, button):has(bdi) { overflow: clip }

.signature {
  display: flex;
  flex-direction: row;
  align-items: center;
  gap: 0.6rem;
  color: var(--soft);
  font-size: 0.875rem;
  white-space: nowrap;
}
.signature input { flex: 1; min-width: 0; border-color: #56628f; background: #0a0e2288 }
.signature input::placeholder { font-size: 0.8rem }

.challenge, .damaged { text-align: center; text-wrap: balance }
.challenge b { color: var(--sun) }
.damaged { color: var(--alarm) }

.contest, .rival-crew {
  padding: 0.4rem 0.75rem;
  border-radius: var(--radius);
  background: #0a0e2288;
  color: var(--soft);
  font-size: 0.85rem;
}
:is(.contest, .rival-crew) b { color: white }
.contest .manner { color: var(--sun) }

.rival-crew { border: 1px dashed var(--rival) }
.rival-crew ul { display: flex; flex-wrap: wrap; gap: 0 0.9rem; padding: 0; list-style: none }
.rival-crew li { margin: 0 }

.panel > button { white-space: normal; text-wrap: balance }

.panel > button:not(.go) {
  height: auto;
  min-height: 2.5rem;
  border: 1px solid #56628f;
  border-radius: 2rem;
  background: #2a3460;
}
.panel > button:not(.go):hover { background: #38447d }

dialog { border: 1px solid var(--edge); background: #181f40 }

.panel dl.shortcuts {
  display: grid;
  grid-template-columns: 1fr 1fr;
  column-gap: 1.25rem;
  font-size: 0.85rem;
}
.panel kbd { color: white }

/* In a narrow window the deck is served first, and leaves the panel the width of a small phone. */
@media (max-width: 52.5rem) {
  .game {
    grid-template-columns: min(100dvh - 1rem, 100vw - 22.25rem) minmax(0, 26rem);
    gap: 0.25rem;
    padding: 0.5rem 0.25rem;
  }
}

/* Where room is short, the count moves up beside the title, so that all of the controls fit. */
@media (max-aspect-ratio: 1), (max-width: 52.5rem), (max-height: 24rem) {
  .panel { position: relative; padding: 0.75rem 1rem 1rem }
  .countdown { position: absolute; top: 3rem; right: 1.25rem; font-size: 1.7rem }
  .panel:has(.countdown) h2 { font-size: 1.05rem }
}

/* The panel goes under the deck if the window is upright, or too narrow for both side by side. */
@media (max-aspect-ratio: 1), (max-width: 36rem), (max-width: 45rem) and (min-height: 35.625rem) {
  .game {
    grid-template-columns: minmax(0, max(66svh, 24rem));
    gap: 0.25rem;
    align-content: start;
    padding: 0.25rem 0 1rem;
  }

  .stage { position: relative; inset: auto; width: min(100%, 66svh); justify-self: center }
  .panel { margin-inline: 0.5rem }
  .countdown { font-size: 2.25rem }

  /* A tapped tile's sums move up under the deck, and the rest closes up to make room. */
  .masthead { order: -2 }
  .masthead.large { align-items: center }
  .probe { order: -1; padding-block: 0.35rem; line-height: 1.3 }
  .probe ul { gap: 0.15rem; padding-top: 0.2rem }
  .panel:has(.probe) { gap: 0.4rem; padding-top: 0.25rem }
  .panel:has(.probe) hgroup {
    display: flex;
    flex-flow: row wrap;
    align-items: baseline;
    gap: 0 0.6rem;
  }
  .panel:has(.probe) h2 { font-size: 1.05rem }
  .panel:has(.probe) .lead { font-size: 0.9rem; line-height: 1.35 }
  .panel:has(.probe) .figures div { padding: 0.2rem; line-height: 1.25 }
  .panel:has(.probe) .figures dd { font-size: 1.15rem }
  .panel:has(.probe) .go { margin-bottom: 0.4rem; padding-block: 0.6rem }
  .contest { padding-block: 0.25rem; line-height: 1.3 }
}

/* On a phone or in a small window, the warning closes up to make room for the back buttons. */
@media (max-aspect-ratio: 1), (max-width: 52.5rem), (max-height: 30rem) {
  .panel:has(.roster) { gap: 0.4rem }
  .panel:has(.roster) .masthead { margin-bottom: -0.2rem }
  .roster button { gap: 0; padding: 0.1rem 0 }
  .roster .portrait { width: 2rem }
}

/* Under the deck of a squarish window there's little height, so the warning spreads sideways. */
@media
  (min-width: 35.625rem) and (35.625rem <= height <= 54rem) and (max-aspect-ratio: 1),
  (35.625rem <= width <= 45rem) and (35.625rem <= height <= 54rem) {
  .game { grid-template-columns: minmax(0, max(66svh, 35rem)) }
  .game:has(.roster) { padding-bottom: 0 }

  .panel:has(.roster) {
    grid-template:
      "title masthead" auto
      "roster countdown" 1fr
      "roster brace" auto
      "notice notice" auto / minmax(0, 1fr) 9rem;
    align-items: center;
    gap: 0.2rem 0.75rem;
    padding-block: 0.2rem;
  }

  .panel:has(.roster) .masthead { grid-area: masthead; justify-content: end; margin: 0 }
  .panel:has(.roster) h1 { display: none }
  .panel:has(.roster) hgroup {
    grid-area: title;
    display: flex;
    flex-direction: row;
    align-items: baseline;
    gap: 0.6rem;
  }
  .panel:has(.roster) .go { grid-area: brace; margin-bottom: 4px; padding-inline: 0 }
  .roster { grid-area: roster }
  .countdown { grid-area: countdown; position: static }
  .notice { grid-area: notice }
}

/* In the narrowest panels, the table's figures and the back buttons' tiles need the room. */
@container (max-width: 18.875rem) {
  .ledger .portrait, .roster .back svg { display: none }
}
