h3 { margin-bottom: 0.5rem }
button, .deed { min-width: 8rem; min-height: 2.75rem }
.deed { display: inline-flex; align-items: center; justify-content: center; gap: 0.4rem; font-weight: 600 }
.done :global(cite) { color: var(--muted-foreground) }
.remark:empty { display: none }

@media (max-width: 520px) {
  .remark { order: 1; flex-basis: 100% }
  li :global(.cover) { display: none }
}
