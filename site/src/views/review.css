.cases { display: grid; grid-template-columns: repeat(auto-fill, minmax(min(26rem, 100%), 1fr)); gap: 1rem }
.case { min-width: 0; display: flex; flex-direction: column; gap: 0.75rem; margin: 0; border-top: 3px solid var(--border); --plot-height: 9.5rem }
.case.is-held { border-top-color: var(--held) }
.case header { display: flex; align-items: center; gap: 0.6rem; font-size: 1.05rem }
.case header :global(.badge) { margin-inline-start: auto }
.case .ruling { margin-top: auto }

.ruling { display: flex; flex-wrap: wrap; align-items: center; gap: 0.5rem; outline: none }
.ruling small { margin: 0; color: var(--muted-foreground) }
.ruling p { flex-basis: 100%; margin: 0 }
.ruling .end { margin-inline-start: auto }
