@import "stet/look";

@palette { color: #0f6f7a }

:root {
  --radius: 8px;
  --ink: #0c2229;
  --high-vis: #d8f34b;
  --runner: light-dark(#0f8290, #4cc7d4);
  --held: light-dark(#b35d00, #f5b14c);
  --impossible: light-dark(#c92a3a, #ff7b86);
  font-variant-numeric: tabular-nums;
}

/* The frame */

.inner { box-sizing: border-box; max-width: 76rem; margin-inline: auto; padding-inline: clamp(1rem, 3vw, 2rem) }
main.inner { padding-block: 1.5rem 4rem }
main h2 { margin: 0; font-size: 1.25rem }
.screen { --gap: 1.75rem }
.screen > * { --gap: 0.75rem }
.section-heading { display: flex; flex-wrap: wrap; align-items: center; justify-content: space-between; gap: 0.75rem }
.notice { display: flex; flex-wrap: wrap; align-items: center; justify-content: space-between }
.notice p { flex: 1 1 18rem }
.notice p, .unused-titles { overflow-wrap: anywhere }

.masthead { padding-top: 1.5rem; background: var(--ink); color: var(--foreground) }
.masthead-top { display: flex; flex-wrap: wrap; align-items: end; justify-content: space-between; gap: 0.75rem 2rem }
.masthead-bottom { display: flex; align-items: center; justify-content: space-between; gap: 1rem; margin-top: 0.75rem }
.masthead h1 { margin: 0; font-size: clamp(1.6rem, 4vw, 2.4rem); font-weight: 800; letter-spacing: -0.02em; overflow-wrap: anywhere }
.masthead .brand { display: block; min-height: 0; margin: 0; color: var(--high-vis); font-size: 0.8rem; font-weight: 700; letter-spacing: 0.12em; text-transform: uppercase }
.masthead .badge { background: var(--held); color: var(--ink); font-weight: 700 }
.masthead [role=tablist] { gap: 1.75rem; min-width: 0; border: 0; box-shadow: none; overflow-x: auto }
.masthead [role=tab] { padding-block: 0.75rem; font-size: 1rem; white-space: nowrap }
.masthead [role=tab][aria-selected=true] { box-shadow: inset 0 -4px var(--high-vis) }

/* Pieces that several screens share */

.bib {
  display: inline-block;
  min-width: 2.2em;
  padding: 0 0.35em;
  border: 1px solid var(--border);
  border-top: 3px solid var(--primary);
  border-radius: 3px;
  background: var(--card);
  font-size: 0.85em;
  font-weight: 700;
  text-align: center;
}

.runner-link { color: inherit; font-weight: 600; text-align: start; text-decoration-color: var(--border) }
.estimate { color: var(--muted-foreground); font-style: italic }
.struck { text-decoration: line-through }
.impossible { color: var(--impossible); font-weight: 700 }

.doubts { display: grid; gap: 0.35rem; margin: 0; padding: 0; list-style: none }
.doubts li { display: flex; gap: 0.5rem; margin: 0 }
.doubts svg { flex: none; margin-top: 0.2em; color: var(--held) }
.doubts .is-pace svg { color: var(--impossible) }

/* The results */

.overview { display: grid; grid-template-columns: minmax(0, 1fr) auto; gap: 1.5rem 2.5rem }
.overview > .leaders { width: 17rem; align-content: center }
.overview > .leaders:empty { display: none }
/* The mark goes below a time, so that the digits still line up. */
.official-time .source { display: block; margin: 0; color: var(--held); line-height: 1 }

/* A runner's drawer */

dialog.runner { width: min(50rem, 100vw); max-width: 100vw }
.runner .stack { grid-template-columns: minmax(0, 1fr) }
.runner h3 { margin: 0.75rem 0 -0.5rem }
/* The table sets its own width, for columns that are wider than these need to be. */
.runner .splits table { table-layout: auto; width: 100% !important; min-width: 0 !important }
.runner td { white-space: nowrap }
.runner-heading { display: flex; align-items: center; gap: 0.75rem }
.runner-heading hgroup { flex: 1; min-width: 0 }
.runner-heading .bib { font-size: 1.3rem }
.deciding { outline: none }
.backup-box { display: flex; flex-flow: row wrap; align-items: end; gap: 0.5rem }
.backup-box label { flex: 0 1 11rem }
.backup-box button { align-self: end }
.backup-box .due { padding-block: 0.4rem; color: var(--muted-foreground) }
.backup-box p { flex-basis: 100%; margin: 0 }

/* The sheets */

.race-bar { display: flex; flex-wrap: wrap; align-items: end; justify-content: space-between; gap: 1rem; padding-bottom: 1.5rem; border-bottom: 1px solid var(--border) }
.race-bar label { flex: 0 1 22rem }
.sheets { display: grid; grid-template-columns: 12rem minmax(0, 1fr); gap: 2rem; align-items: start; --code-min-height: 14rem; --code-max-height: 45vh }
.sheet-label { display: grid; padding-block: 0.25rem; line-height: 1.3; text-align: start }
.editor > p { margin: 0 }

@media (max-width: 56rem) {
  .overview { grid-template-columns: minmax(0, 1fr) }
  .overview > .leaders { width: auto }
}

@media (max-width: 45rem) {
  .masthead .inner { position: relative }
  .masthead-top > div { flex-basis: 100%; padding-inline-end: 6.5rem }
  .masthead-bottom > button { position: absolute; top: 0; inset-inline-end: 1rem }
  .masthead [role=tablist] { flex-wrap: wrap; gap: 0 1.25rem }
  .masthead [role=tab] { padding-block: 0.5rem }
  :is(.results, .splits) :is(th, td) { padding-inline: 0.4rem; white-space: nowrap }
  .sheets { grid-template-columns: minmax(0, 1fr); gap: 1rem }
  .sheets [role=tablist] { display: grid; grid-template-columns: repeat(3, 1fr); border: 0; box-shadow: none }
  .sheets [role=tab] { margin: 0; padding-inline: 0.5rem; border: 0; border-radius: var(--radius); box-shadow: none }
  .sheets [role=tab][aria-selected=true] { background: var(--muted) }
}
