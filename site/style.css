@import "stet/look";

@palette { color: #5468d4 }

:root {
  --radius: 12px;
  --font-sans: ui-rounded, system-ui, sans-serif;
  --font-heading: var(--font-sans);
  --space: #0a0e22;
  --glass: rgb(24 31 64 / 0.88);
  --edge: #323d69;
  --soft: #aeb8e0;
  --sun: #ffc53d;
  --water: #6fd3ff;
  --safe: #5dffb5;
  --alarm: #ff6b6b;
}

/* The stars are three grids whose sizes share no factor, so they never seem to repeat. */
body {
  background:
    radial-gradient(1px 1px at 30px 50px, #fff9, transparent) 0 0 / 157px 131px,
    radial-gradient(1px 1px at 140px 20px, #fffc, transparent) 0 0 / 233px 197px,
    radial-gradient(2px 2px at 80px 170px, #bcdbff, transparent) 0 0 / 419px 337px,
    radial-gradient(circle at 32% 45%, #1f2260, transparent 65%),
    var(--space);
}

.game {
  display: grid;
  grid-template-columns: minmax(0, calc(100dvh - 1rem)) minmax(20rem, 26rem);
  gap: 1.5rem;
  justify-content: center;
  align-items: center;
  min-height: 100dvh;
  padding: 0.5rem 1.5rem 0.5rem 0.5rem;
}

.stage { position: sticky; top: 0.5rem; bottom: 0.5rem }

canvas { display: block; width: 100%; height: auto; aspect-ratio: 1 }

.panel {
  display: grid;
  grid-template-columns: minmax(0, 1fr);
  gap: 1rem;
  padding: 1.25rem 1.5rem;
  border: 1px solid var(--edge);
  border-radius: 20px;
  background: var(--glass);
}

@media (max-aspect-ratio: 1), (max-width: 36rem) {
  .game {
    grid-template-columns: minmax(0, 66svh);
    gap: 0.25rem;
    align-content: start;
    padding: 0.25rem 0 1rem;
  }

  .stage { position: relative; inset: auto }
  .panel { margin-inline: 0.5rem; padding: 1rem }
}
