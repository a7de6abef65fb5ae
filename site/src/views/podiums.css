.leaders { display: grid; grid-template-columns: repeat(auto-fit, minmax(15rem, 1fr)); gap: 1.25rem 2rem }
.age-groups { display: grid; grid-template-columns: repeat(auto-fill, minmax(min(17rem, 100%), 1fr)); gap: 1rem }

.podium { display: grid; justify-items: start; align-content: start; gap: 0.5rem }
h3 { display: flex; align-items: baseline; justify-content: space-between; width: 100%; margin: 0; font-size: 1rem }
h3 small { color: var(--muted-foreground); font-weight: 400 }
ol { display: grid; gap: 0.4rem; width: 100%; margin: 0; padding: 0; list-style: none }
li { display: flex; align-items: center; gap: 0.6rem; margin: 0 }
li b { margin-inline-start: auto }
.podium > .link { font-size: 0.85rem }
.contenders { color: var(--held) }

.medal { display: grid; flex: none; place-items: center; min-width: 1.6rem; height: 1.6rem; border-radius: 1rem; font-size: 0.8rem; font-weight: 700 }
.medal[data-place="1"] { background: #f2c94c; color: #3d2e00 }
.medal[data-place="2"] { background: #d3d9dc; color: #263238 }
.medal[data-place="3"] { background: #e2ad82; color: #40210a }
