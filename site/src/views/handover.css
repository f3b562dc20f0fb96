h3 { margin-bottom: 0.5rem }
button, .deed { min-width: 8rem; min-height: 2.75rem }
.deed { display: inline-flex; align-items: center; justify-content: center; gap: 0.4rem; font-weight: 600 }
.done :global(cite) { color: var(--muted-foreground) }
.remark:empty { display: none }
ul { container-type: inline-size }

/* A row's book and both its buttons share one line, so a remark goes below if it might not fit. */
@container (max-width: 36rem) {
  .remark { order: 1; flex-basis: 100% }
}

@media (max-width: 520px) {
  ul.rows > li { column-gap: 0.375rem }
  ul.rows > li > :global(.book) { flex-basis: 5rem }
  li :global(.cover), button :global(svg), .deed :global(svg) { display: none }
  button, .deed { min-width: 6rem; padding-inline: 0 }
}
