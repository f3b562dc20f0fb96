.repack { container-type: inline-size }
.is-needed { border: 2px solid light-dark(#d69a1e, #a87c22) }
.way { display: flex; flex-wrap: wrap; align-items: center; gap: 0.35rem; color: var(--muted-foreground) }

@container (width < 40rem) {
  .way { flex-basis: 100% }
}

@container (width >= 40rem) {
  li button { order: 1 }
}
