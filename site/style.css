@import "stet/look";

@palette { color: #5468d4 }

:root {
  --radius: 12px;
  --font-sans: ui-rounded, system-ui, sans-serif;
  --font-heading: var(--font-sans);
  --space: #0a0e22;
  --glass: rgb(24 31 64 / 0.88);
  --well: #0a0e2288;
  --edge: #323d69;
  --steel: #56628f;
  --button: #2a3460;
  --soft: #aeb8e0;
  --sun: #ffc53d;
  --sun-shade: #b3770a;
  --water: #6fd3ff;
  --safe: #5dffb5;
  --alarm: #ff6b6b;
  --rival: #ff5cf0;
  background: var(--space);
}

/* The page and the deck. Their sizes are under "Layouts", at the end. */

/* The stars are three grids whose sizes share no factor, so they never seem to repeat. */
.game {
  --border: var(--edge);
  background:
    radial-gradient(1px 1px at 30px 50px, #fff9, transparent) 0 0 / 157px 131px,
    radial-gradient(1px 1px at 140px 20px, #fffc, transparent) 0 0 / 233px 197px,
    radial-gradient(2px 2px at 80px 170px, #bcdbff, transparent) 0 0 / 419px 337px,
    radial-gradient(circle at 32% 45%, #1f2260, transparent 65%),
    var(--space);
  display: grid;
  justify-content: center;
  align-items: center;
  min-height: 100dvh;
}

.deck-area { position: sticky; top: 0.5rem; bottom: 0.5rem; container-type: inline-size }

canvas { display: block; width: 100%; height: auto; aspect-ratio: 1 }

#deck { user-select: none; -webkit-tap-highlight-color: transparent }
#deck:focus-visible { outline: 1px dashed var(--steel); outline-offset: -1px; border-radius: 20px }
#deck.live { cursor: pointer }

/* Once the browser takes one finger for a scroll, it reports no other until they've all lifted. */
.deck-area:has(.live) { touch-action: none }

.overlay {
  position: absolute;
  inset: 15%;
  display: grid;
  place-content: center;
  justify-items: center;
  gap: 1.25rem;
}
.lineup { display: flex }
.lineup .portrait { width: min(13vmin, 20cqw) }

dialog { border: 1px solid var(--edge); background: #181f40 }

/* The panel */

.panel {
  position: relative;
  container-type: inline-size;
  display: grid;
  grid-template-columns: minmax(0, 1fr);
  gap: 0.8rem;
  padding: 0.75rem 1rem 1rem;
  border: 1px solid var(--edge);
  border-radius: 20px;
  background: var(--glass);
}

.panel :is(h1, h2, h3, p, ul, ol, dl) { margin: 0 }

.panel h1 {
  font-size: 0.8rem;
  letter-spacing: 0.08em;
  text-transform: uppercase;
  color: var(--water);
}
.panel h2 { font-size: 1.5rem; line-height: 1.2 }
.panel hgroup p, .hint { font-size: 0.875rem; color: var(--soft) }

.masthead { display: flex; align-items: center; margin-bottom: -0.6rem }
.masthead h1 { flex: 1 }
.masthead.large { align-items: start; margin: 0 }
.masthead.large h1 {
  font-size: clamp(1.4rem, 5vmin, 2.4rem);
  font-weight: 800;
  line-height: 1.05;
  letter-spacing: -0.02em;
  text-transform: none;
}

.lead { font-size: 1.05rem; line-height: 1.45 }
.lead b { color: var(--sun) }

.replay { font-size: 0.875rem; color: var(--sun) }
.panel button + .replay { margin-top: -0.3rem; text-align: center; text-wrap: balance }

/* A link is one long word. A name may be too, or have accents piled high. */
.toast, .panel bdi { overflow-wrap: anywhere }
.panel :is(p, button):has(bdi) { overflow: clip }

.portrait { flex: none; width: 2rem }

.figures {
  display: grid;
  grid-auto-flow: column;
  grid-auto-columns: 1fr;
  grid-template-columns: none;
  gap: 0.5rem;
}
.figures div {
  display: block;
  padding: 0.5rem;
  border-radius: var(--radius);
  background: var(--well);
  text-align: center;
}
.figures dt { font-size: 0.8rem; color: var(--soft) }
.figures dd { margin: 0; font-size: 1.5rem; font-weight: 700 }

/* Buttons */

button.go {
  height: auto;
  padding: 0.75rem 1.5rem;
  border: 0;
  border-radius: 2rem;
  background: var(--sun);
  box-shadow: 0 4px 0 var(--sun-shade);
  color: var(--space);
  font-size: 1.05rem;
  font-weight: 700;
}

button.go:hover:enabled { background: #ffd76a }
button.go:active:enabled { translate: 0 3px; box-shadow: 0 1px 0 var(--sun-shade) }

.panel > button { white-space: normal; text-wrap: balance }

.panel > button:not(.go) {
  height: auto;
  min-height: 2.5rem;
  border: 1px solid var(--steel);
  border-radius: 2rem;
  background: var(--button);
}
.panel > button:not(.go):hover { background: #38447d }

/* The first screen and the briefing */

.challenge, .damaged { text-align: center; text-wrap: balance }
.challenge b { color: var(--sun) }
.damaged { color: var(--alarm) }

.panel dl.shortcuts {
  display: grid;
  grid-template-columns: 1fr 1fr;
  column-gap: 1.25rem;
  font-size: 0.85rem;
}
.panel kbd { color: white }

/* The warning, which is closed up so that all of its controls fit a phone */

.panel:has(.roster) { gap: 0.4rem }
.panel:has(.roster) .masthead { margin-bottom: -0.2rem }
.panel:has(.countdown) h2 { font-size: 1.05rem }

/* Each layout says how large the count is, and whether it's in the corner or among the controls. */
.countdown {
  position: var(--count-position);
  top: 3rem;
  right: 1.25rem;
  grid-area: var(--count-area, auto);
  font-size: var(--count-size);
  font-weight: 800;
  line-height: 1;
  text-align: center;
}
.countdown.urgent { color: var(--alarm) }

/* Each of the crew has a column, with their portrait above their back button. */
.roster { display: grid; grid: auto minmax(44px, 2.75rem) / auto-flow minmax(0, 1fr); gap: 0.3rem 0.4rem }
.roster .portrait { max-width: 100% }

.roster button {
  display: grid;
  justify-items: center;
  gap: 0;
  height: auto;
  padding: 0.1rem 0;
  border: 2px solid transparent;
  background: var(--button);
}

.roster button[aria-pressed="true"] { border-color: white; background: #44529a }

.roster .back {
  display: flex;
  gap: 0.15rem;
  padding: 0;
  border: 1px solid var(--steel);
  color: var(--water);
  font-weight: 700;
  touch-action: manipulation;
}

.notice { min-height: 1.5em; color: var(--soft) }

/* The results */

.verdict { display: flex; align-items: center; gap: 0.6rem; font-weight: 700 }

.stars { display: inline-flex; gap: 2px; vertical-align: middle; color: var(--steel) }
.stars svg { display: block; width: 1.25em; height: 1.25em }
.stars .earned svg { color: var(--sun); fill: currentColor }

.panel .ledger { border: 0; background: none; --row-background: transparent }
.panel .ledger :is(th, td) {
  height: 2rem;
  padding: 0 0.35rem;
  background: none;
  box-shadow: none;
  font-size: 0.85rem;
}
.panel .ledger th { color: var(--soft) }
.ledger .portrait { width: 1.6rem }
.ledger .who { display: flex; align-items: center; gap: 0.25rem }
.ledger .spot { color: var(--soft); font-size: inherit }
.ledger .spot b { color: white }
.ledger .spot.best b, .ledger .perfect { color: var(--safe) }
.ledger button.link { color: var(--water); font-size: inherit }
.ledger button.link[aria-pressed="true"] {
  background: none;
  color: var(--sun);
  font-weight: 700;
  text-decoration: none;
}

.probe {
  padding: 0.6rem 0.75rem;
  border-radius: var(--radius);
  background: var(--well);
  font-size: 0.85rem;
}
.probe ul { display: grid; gap: 0.25rem; padding: 0.35rem 0 0; list-style: none }
.probe :is(header, li) { display: flex; align-items: center; gap: 0.5rem; margin: 0 }
.probe header :is(h3, b) { font-size: 1rem }
.probe small { color: var(--soft) }
.probe b { margin-left: auto }
.probe li b { font-weight: 400 }
.probe .water { color: var(--water); font-size: 0.78rem }
.probe .sun { padding: 0 0.4rem; border-radius: 1rem; color: var(--space); font-weight: 700 }

.legend {
  display: flex;
  flex-wrap: wrap;
  align-items: center;
  gap: 0 0.5rem;
  font-size: 0.8rem;
  color: var(--soft);
  white-space: nowrap;
}
.legend .ramp {
  flex: 1;
  height: 0.7rem;
  border-radius: 1rem;
  outline: 1px solid var(--edge);
  background: linear-gradient(to right, #0e0c34, #441874, #90287e, #dc4a64, #fa905c, #fdde96);
}
.legend .frame {
  width: 0.9rem;
  height: 0.9rem;
  margin-left: 0.5rem;
  border: 2px solid var(--safe);
  border-radius: 4px;
}
.legend .rival { margin-left: 0; border-color: var(--rival); background: #ffe3fc }

.contest, .rival-crew {
  padding: 0.4rem 0.75rem;
  border-radius: var(--radius);
  background: var(--well);
  color: var(--soft);
  font-size: 0.85rem;
}
:is(.contest, .rival-crew) b { color: white }
.contest .manner { color: var(--sun) }

.rival-crew { border: 1px dashed var(--rival) }
.rival-crew ul { display: flex; flex-wrap: wrap; gap: 0 0.9rem; padding: 0; list-style: none }
.rival-crew li { margin: 0 }

/* The log */

.total { color: var(--soft); line-height: 1 }
.total b { color: var(--sun); font-size: 3rem }

.signature {
  display: flex;
  flex-direction: row;
  align-items: center;
  gap: 0.6rem;
  color: var(--soft);
  font-size: 0.875rem;
  white-space: nowrap;
}
.signature input { flex: 1; min-width: 0; border-color: var(--steel); background: var(--well) }
.signature input::placeholder { font-size: 0.8rem }

.flares :is(th:first-child, th:first-child *, button.link) {
  height: auto;
  white-space: normal;
  text-align: start;
}
.flares bdi {
  display: block;
  width: fit-content;
  max-width: 4rem;
  margin-left: auto;
  overflow: clip;
  color: var(--rival);
  text-overflow: ellipsis;
  white-space: nowrap;
}

#look-back {
  display: grid;
  grid-template-columns: minmax(0, 1fr);
  gap: 0.5rem;
  scroll-margin: 0.5rem;
}
#look-back h3 { font-size: 1rem }

/* Layouts

   A window gets just one of these three. The comments give sizes in pixels, at 16 to the rem.

   Layout   The panel is     The window is
   Wide     beside the deck  over 840 wide, and wider than it's tall
   Stacked  under the deck   upright or square, or up to 576 wide,
                             or up to 720 wide and at least 570 tall
   Narrow   beside the deck  any other

   README.md promises a deck of 350 in any window of 570 by 570 or more, and one of 300 in any of
   660 by 330 or more, with the warning's controls in view. windows.tests checks that. */

/* Narrow, which the other two start from. The deck is served first. */
.game {
  /* The panel and the margins keep 356, which leaves a deck of 304 in a window that's 660 wide. */
  --beside-deck: 22.25rem;
  --count-position: absolute;
  --count-size: 1.7rem;
  grid-template-columns: min(100dvh - 1rem, 100vw - var(--beside-deck)) minmax(0, 26rem);
  gap: 0.25rem;
  padding: 0.5rem 0.25rem;
}

/* Wide. The panel and the margins take 472, so past 840 (52.5rem) the deck still has its 350. */
@media (width > 52.5rem) and (aspect-ratio > 1) {
  .game {
    grid-template-columns: minmax(0, calc(100dvh - 1rem)) minmax(20rem, 26rem);
    gap: 1.5rem;
    padding: 0.5rem 1.5rem 0.5rem 0.5rem;
  }

  /* Over 384 tall, there's room for the count to have a line of its own. */
  @media (height > 24rem) {
    .game { --count-position: static; --count-size: clamp(2.5rem, 12vmin, 6rem) }
    .panel { position: static; padding: 1.25rem 1.5rem }
    .panel:has(.countdown) h2 { font-size: 1.5rem }
  }

  /* Over 480 tall, the rest of the warning opens out too. */
  @media (height > 30rem) {
    .panel:has(.roster) { gap: 0.8rem }
    .panel:has(.roster) .masthead { margin-bottom: -0.6rem }
    .roster button { gap: 0.1rem; padding: 0.5rem 0 }
    .roster .portrait { width: 3rem }
  }
}

/* Stacked. Up to 576 wide (36rem), a deck beside the panel would be tiny. Up to 720 (45rem) it
   would be short of 350, or barely over, and that's promised from a height of 570 (35.625rem). */
@media (aspect-ratio <= 1), (width <= 36rem), (width <= 45rem) and (height >= 35.625rem) {
  .game {
    /* In a window that's 570 tall, this is a deck of 376, where 350 is promised. */
    --deck-height: 66svh;
    --count-size: 2.25rem;
    grid-template-columns: minmax(0, max(var(--deck-height), 24rem));
    gap: 0.25rem;
    align-content: start;
    padding: 0.25rem 0 1rem;
  }

  .deck-area {
    position: relative;
    inset: auto;
    width: min(100%, var(--deck-height));
    justify-self: center;
  }
  .panel { margin-inline: 0.5rem }

  /* A tapped tile's sums move up under the deck, and the rest closes up to make room. */
  .masthead { order: -2 }
  .masthead.large { align-items: center }
  .probe { order: -1; padding-block: 0.35rem; line-height: 1.3 }
  .probe ul { gap: 0.15rem; padding-top: 0.2rem }
  .panel:has(.probe) { gap: 0.4rem; padding-top: 0.25rem }
  .panel:has(.probe) hgroup {
    display: flex;
    flex-flow: row wrap;
    align-items: baseline;
    gap: 0 0.6rem;
  }
  .panel:has(.probe) h2 { font-size: 1.05rem }
  .panel:has(.probe) .lead { font-size: 0.9rem; line-height: 1.35 }
  .panel:has(.probe) .figures div { padding: 0.2rem; line-height: 1.25 }
  .panel:has(.probe) .figures dd { font-size: 1.15rem }
  .panel:has(.probe) .go { margin-bottom: 0.4rem; padding-block: 0.6rem }
  .contest { padding-block: 0.25rem; line-height: 1.3 }

  /* Up to 864 tall (54rem), the third of a window that's under the deck is too short for the
     warning as a column. So from 570 by 570, where it has to be in view, it spreads sideways. */
  @media (width >= 35.625rem) and (35.625rem <= height <= 54rem) {
    .game {
      --count-position: static;
      --count-area: countdown;
      grid-template-columns: minmax(0, max(var(--deck-height), 35rem));
    }

    .game:has(.roster) { padding-bottom: 0 }

    .panel:has(.roster) {
      grid-template:
        "title masthead" auto
        "roster countdown" 1fr
        "roster brace" auto
        "notice notice" auto / minmax(0, 1fr) 9rem;
      align-items: center;
      gap: 0.2rem 0.75rem;
      padding-block: 0.2rem;
    }

    .panel:has(.roster) .masthead { grid-area: masthead; justify-content: end; margin: 0 }
    .panel:has(.roster) h1 { display: none }
    .panel:has(.roster) hgroup {
      grid-area: title;
      display: flex;
      flex-direction: row;
      align-items: baseline;
      gap: 0.6rem;
    }
    .panel:has(.roster) .go { grid-area: brace; margin-bottom: 4px; padding-inline: 0 }
    .roster { grid-area: roster }
    .notice { grid-area: notice }
  }
}

/* In the narrowest panels, the table's figures and the back buttons' tiles need the room. */
@container (max-width: 18.875rem) {
  .ledger .portrait, .roster .back svg { display: none }
}
