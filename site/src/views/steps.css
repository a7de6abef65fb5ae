.steps { margin: 0.5rem 0 0; padding: 0; list-style: none; counter-reset: step }
.step { position: relative; display: grid; grid-template-columns: minmax(0, 1fr) 17rem; gap: 1rem 3rem; margin: 0; padding: 0 0 2.25rem 3.25rem }
.step::before { counter-increment: step; content: counter(step); position: absolute; left: 0; top: -0.1rem; display: grid; place-items: center; width: 2rem; height: 2rem; border-radius: 50%; background: var(--ink); color: var(--high-vis); font-weight: 800 }
.step:not(:last-child)::after { content: ""; position: absolute; left: calc(1rem - 1px); top: 2.2rem; bottom: 0.4rem; border-left: 2px solid var(--border) }
.step > div { --gap: 0.6rem; align-content: start }
.step h2 { display: flex; flex-wrap: wrap; align-items: baseline; gap: 0.25rem 0.9rem }
.step p { max-width: 42rem }
.figure { color: var(--primary-text); font-size: 0.95rem }

.facts, .fates { display: grid; gap: 0.3rem; margin: 0; padding: 0; list-style: none; color: var(--muted-foreground) }
.facts:empty, .fates:empty { display: none }
.facts li { margin: 0 }
.fates li { display: grid; grid-template-columns: 12rem 3rem 1fr; align-items: center; gap: 0.6rem; max-width: 34rem; margin: 0 }
.fates b { color: var(--foreground); text-align: end }
.fates div { height: 0.6rem; border-radius: 2px; background: var(--muted-foreground); opacity: 0.5 }

.funnel { display: flex; margin: 0 }
.funnel div { position: relative; display: flex; flex-direction: column-reverse }
.funnel div + div { padding-left: clamp(1.75rem, 4vw, 3rem) }
.funnel div + div::before { content: "›"; position: absolute; left: 0; top: 0; width: clamp(1.75rem, 4vw, 3rem); color: var(--muted-foreground); font-size: 1.3rem; text-align: center }
.funnel dt { color: var(--muted-foreground); font-size: 0.8rem }
.funnel dd { margin: 0; font-size: clamp(1.15rem, 3vw, 1.5rem); font-weight: 700 }
.funnel div:last-child dd { color: var(--high-vis) }

@media (max-width: 45rem) {
  .step { grid-template-columns: minmax(0, 1fr); padding-left: 2.75rem }
  .fates li { grid-template-columns: 10rem 2.5rem 1fr }
}
