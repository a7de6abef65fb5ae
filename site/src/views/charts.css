figure { margin: 0 }

.plot { padding: 0.6rem 0.75rem 1.75rem 4rem }
.plot svg { display: block; overflow: visible }
.plot > svg { width: 100%; height: var(--plot-height, 11rem) }
.race-chart { --plot-height: 19rem }

text { fill: var(--muted-foreground); font-size: 0.75rem }
.rule { stroke: var(--border) }
line.gun { stroke: var(--muted-foreground); stroke-dasharray: 2 3 }

polyline { fill: none; stroke: var(--runner); stroke-opacity: 0.3; stroke-width: 1.2; stroke-linejoin: round; vector-effect: non-scaling-stroke; cursor: pointer }
polyline.unranked { stroke: var(--foreground); stroke-opacity: 0.6; stroke-dasharray: 3 3 }
polyline.held { stroke: var(--held); stroke-opacity: 1; stroke-width: 2.2 }
polyline:hover { stroke: var(--foreground); stroke-opacity: 1; stroke-width: 3 }

.leg { stroke: var(--runner); stroke-width: 2.5; stroke-linecap: round }
.leg.skips { stroke-dasharray: 1 6 }
.leg.too-odd { stroke: var(--impossible); stroke-width: 3.5 }

circle.measured { fill: var(--runner); stroke: var(--background); stroke-width: 1.5 }
circle.estimated { fill: var(--background); stroke: var(--held); stroke-width: 2 }
circle.unused { fill: var(--muted-foreground); fill-opacity: 0.65 }

figcaption, .keys { display: flex; flex-wrap: wrap; gap: 0.25rem 1.1rem; margin: 0; color: var(--muted-foreground); font-size: 0.8rem }
figcaption { padding-inline-start: 4rem }
.key { display: inline-flex; align-items: center; gap: 0.4rem }
.key::before { content: ""; box-sizing: border-box; width: 9px; height: 9px; border-radius: 9px; background: var(--runner) }
.key.line::before { width: 16px; height: 3px }
.key.held::before { background: var(--held) }
.key.too-odd::before { background: var(--impossible) }
.key.unranked::before { height: 0; border-radius: 0; border-top: 2px dashed var(--foreground); background: none }
.key.unused::before { width: 6px; height: 6px; background: var(--muted-foreground) }
.key.estimated::before { border: 2px solid var(--held); background: none }
.key.gun::before { width: 0; height: 12px; border-radius: 0; border-left: 1px dashed var(--muted-foreground); background: none }
