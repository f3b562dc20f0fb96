.stop { border-top: 6px solid var(--paint) }
.heading { display: flex; flex-flow: row wrap; align-items: baseline; gap: 0.2rem 0.8rem }
.heading .eyebrow { flex-basis: 100%; color: var(--ink) }
.heading h2 { font-size: 1.8rem }
footer button { min-height: 2.75rem }
