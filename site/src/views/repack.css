.is-needed { border: 2px solid light-dark(#d69a1e, #a87c22) }
h2 { font-size: 1.25rem }
.way { flex-basis: 100%; color: var(--muted-foreground); line-height: 2 }
