.sample-note { max-width: 24.5rem; color: var(--muted-foreground); font-size: 0.92rem }

@media (min-width: 900px) {
  .reminder { display: none }
}
