@import "stet/look";

@palette { color: #b4532a; gray: warm }

:root {
  --font-heading: "Iowan Old Style", "Palatino Linotype", Palatino, Georgia, "Liberation Serif", serif;
  --font-size: 14px;

  /* The room for an axis's labels, to the left of the slice and of the chart. */
  --gutter: 2.9rem;
  --tick-size: 0.72rem;

  --paper: light-dark(#f3eee4, #15120f);
  --sky: light-dark(#c5e0ee, #0d1626);
  --horizon: light-dark(#f4f9fa, #212c3f);
  --waste: light-dark(#d3b992, #8a7458);
  --waste-deep: light-dark(#a48565, #574636);
  --protected: light-dark(#e7c9c0, #6d403a);
  --protected-line: light-dark(#b4483c, #cf8073);
  --outline: light-dark(#2b1a10, #fff3df);
}

/* Ore takes the greens and blues of malachite and azurite. */
[data-rock="waste"] { --rock: var(--waste); }
[data-rock="low"] { --rock: #a9d3a0; }
[data-rock="medium"] { --rock: #45b08f; }
[data-rock="high"] { --rock: #0f7f9c; }
[data-rock="bonanza"] { --rock: #23379b; }
[data-rock="protected"] {
  --rock: repeating-linear-gradient(135deg, var(--protected) 0 3px, var(--protected-line) 3px 4.5px);
}

/* The nested pits darken as the price rises. */
[data-band="2000"] { --band: #fff3b0; }
[data-band="4000"] { --band: #fddc6c; }
[data-band="6000"] { --band: #fbb63c; }
[data-band="8000"] { --band: #f68d2e; }
[data-band="10000"] { --band: #e9642f; }
[data-band="12000"] { --band: #d94349; }
[data-band="14000"] { --band: #bb3065; }
[data-band="16000"] { --band: #97297a; }
[data-band="18000"] { --band: #722678; }
[data-band="20000"] { --band: #4d1f63; }

.swatch {
  flex: none;
  width: 1rem;
  height: 1rem;
  border-radius: 3px;
  background: var(--rock);
  box-shadow: inset 0 0 0 1px light-dark(rgb(0 0 0 / 0.2), rgb(255 255 255 / 0.3));
}

/* A pocket's letter, which is filled in once the pit has reached it. */
.letter {
  display: inline-grid;
  place-content: center;
  min-width: 1.55em;
  height: 1.55em;
  border: 1.5px solid var(--outline);
  border-radius: 1em;
  background: var(--card);
  color: var(--outline);
  font-size: 0.85em;
  font-weight: 700;
  line-height: 1;
}

.letter.joined { background: var(--outline); color: var(--card); }

:root, body { background: var(--paper); }

.page {
  /* The slice grows with the page, so a short window gets a narrower one. */
  max-width: clamp(79rem, 165vh, 110rem);
  margin-inline: auto;
  padding: 0.75rem 1.25rem 2rem;
}

.page > header {
  display: flex;
  flex-wrap: wrap;
  gap: 0.5rem 1rem;
  align-items: center;
  justify-content: space-between;
  margin-bottom: 0.75rem;
}

.page > header hgroup {
  display: flex;
  flex-wrap: wrap;
  gap: 0 0.9rem;
  align-items: baseline;
}

.actions { display: flex; flex-wrap: wrap; gap: 0.25rem; }
.page h1 { font-size: 1.6rem; }
.page > header p { margin: 0; color: var(--muted-foreground); }

main {
  display: grid;
  grid-template-columns: minmax(0, 1fr) 19.5rem;
  grid-template-rows: repeat(5, auto) 1fr;
  grid-template-areas: "stage summary" "stage terms" "prices terms" "pockets terms" "pits terms" "years terms";
  gap: 0.75rem;
  align-items: start;
}

.panel {
  min-width: 0;
  padding: 0.75rem 1rem;
  border: 1px solid var(--border);
  border-radius: 10px;
  background: var(--card);
}

.stage { grid-area: stage; }
.summary { grid-area: summary; }
.terms { grid-area: terms; }
.pockets { grid-area: pockets; --background: var(--card); }
.prices { grid-area: prices; }
.pits { grid-area: pits; --background: var(--card); }
.years { grid-area: years; --background: var(--card); }

/* These tables are long, so their rows are closer together. */
:is(.pits, .years) tbody :is(td, th) { height: 2.25rem; padding-block: 0.125rem; }
.pits tr:has(.mark) { --row-background: color-mix(in srgb, var(--primary) 12%, var(--card)); font-weight: 600; }

@media (width < 62rem) {
  main {
    grid-template-columns: minmax(0, 1fr);
    grid-template-rows: none;
    grid-template-areas: "stage" "prices" "summary" "pockets" "terms" "pits" "years";
  }
}

@media (width < 40rem) {
  :root { --gutter: 2.2rem; --tick-size: 0.62rem; }
  .page { padding-inline: 0.4rem; }
  .panel { padding-inline: 0.7rem; }
  :is(.pits, .years) :is(td, th) { padding-inline: 0.3rem; font-size: 0.8rem; }
}
