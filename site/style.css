@import "stet/look";

@palette { color: #0f6f7a }

:root {
  --radius: 8px;
  --ink: #0c2229;
  --high-vis: #d8f34b;
  --runner: light-dark(#0f8290, #4cc7d4);
  --held: light-dark(#c26a00, #f5b14c);
  --impossible: light-dark(#c92a3a, #ff7b86);
  font-variant-numeric: tabular-nums;
}

.inner { box-sizing: border-box; max-width: 76rem; margin-inline: auto; padding-inline: clamp(1rem, 3vw, 2rem) }
main.inner { padding-block: 1.5rem 4rem }

.masthead { background: var(--ink); color: var(--foreground); padding-top: 1.5rem }
.masthead-top { display: flex; flex-wrap: wrap; align-items: end; justify-content: space-between; gap: 0.75rem 2rem }
.masthead-bottom { display: flex; align-items: center; justify-content: space-between; gap: 1rem; margin-top: 0.75rem }
.masthead h1 { margin: 0; font-size: clamp(1.6rem, 4vw, 2.4rem); font-weight: 800; letter-spacing: -0.02em; overflow-wrap: anywhere }
.masthead .brand { display: block; min-height: 0; margin: 0; color: var(--high-vis); font-size: 0.8rem; font-weight: 700; letter-spacing: 0.12em; text-transform: uppercase }
.masthead [role=tablist] { gap: 1.75rem; min-width: 0; border: 0; box-shadow: none; overflow-x: auto }
.masthead [role=tab] { padding-block: 0.75rem; font-size: 1rem; white-space: nowrap }
.masthead [role=tab][aria-selected=true] { box-shadow: inset 0 -4px var(--high-vis) }

.bib {
  display: inline-block;
  min-width: 2.2em;
  padding: 0 0.35em;
  border: 1px solid var(--border);
  border-top: 3px solid var(--primary);
  border-radius: 3px;
  background: var(--card);
  font-size: 0.85em;
  font-weight: 700;
  text-align: center;
}

.screen { --gap: 1.75rem }
.screen > * { --gap: 0.75rem }

.sheets { display: grid; grid-template-columns: 12rem minmax(0, 1fr); gap: 2rem; align-items: start; --code-min-height: 14rem; --code-max-height: 50vh }
.sheet-label { display: grid; text-align: start; line-height: 1.3; padding-block: 0.25rem }
.race-bar { display: flex; flex-wrap: wrap; align-items: end; justify-content: space-between; gap: 1rem; padding-bottom: 1.5rem; border-bottom: 1px solid var(--border) }
.race-bar label { flex: 0 1 22rem }
.notice { display: flex; flex-wrap: wrap; align-items: center; justify-content: space-between }

.runner-link { color: inherit; font-weight: 600; text-align: start; text-decoration-color: var(--border) }
.estimate { color: var(--muted-foreground); font-style: italic }
.struck { text-decoration: line-through }
.impossible { color: var(--impossible); font-weight: 700 }

.doubts { display: grid; gap: 0.35rem; margin: 0; padding: 0; list-style: none }
.doubts li { display: flex; gap: 0.5rem; margin: 0 }
.doubts svg { flex: none; margin-top: 0.2em; color: var(--held) }
.doubts .is-pace svg { color: var(--impossible) }

dialog.runner { width: min(48rem, 100vw); max-width: 100vw }
.runner .stack { grid-template-columns: minmax(0, 1fr) }
.runner h3 { margin: 0.75rem 0 -0.5rem }
.runner-heading { display: flex; align-items: center; gap: 0.75rem }
.runner-heading hgroup { flex: 1; min-width: 0 }
.runner-heading .bib { font-size: 1.3rem }

.section-heading { display: flex; flex-wrap: wrap; align-items: center; justify-content: space-between; gap: 0.75rem }
main h2 { font-size: 1.25rem }

.overview { display: grid; grid-template-columns: minmax(0, 1fr) auto; gap: 1.5rem 2.5rem }
.overview > .leaders { width: 17rem; align-content: center }
.overview > .leaders:empty { display: none }
