@import "stet/look";

@palette { color: #0f6f7a }

:root {
  --radius: 8px;
  --ink: #0c2229;
  --on-ink: #eef7f6;
  --on-ink-muted: #9dbcbf;
  --high-vis: #d8f34b;
  --held: light-dark(#c26a00, #f5b14c);
  --impossible: light-dark(#c92a3a, #ff7b86);
  font-variant-numeric: tabular-nums;
}

.inner { box-sizing: border-box; max-width: 76rem; margin-inline: auto; padding-inline: clamp(1rem, 3vw, 2rem) }
main.inner { padding-block: 1.5rem 4rem }

.masthead { background: var(--ink); color: var(--on-ink); padding-block: 1.25rem }
.masthead h1 { font-size: clamp(1.6rem, 4vw, 2.4rem); font-weight: 800; letter-spacing: -0.02em; overflow-wrap: anywhere }
.masthead .brand { color: var(--high-vis); font-size: 0.8rem; font-weight: 700; letter-spacing: 0.12em; text-transform: uppercase }

.bib {
  display: inline-block;
  min-width: 2.2em;
  padding: 0 0.35em;
  border: 1px solid var(--border);
  border-top: 3px solid var(--primary);
  border-radius: 3px;
  background: var(--card);
  font-size: 0.85em;
  font-weight: 700;
  text-align: center;
}
