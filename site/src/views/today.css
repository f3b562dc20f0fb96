.desk { display: grid; grid-template-columns: minmax(0, 1fr); gap: 1rem; align-items: start }

@media (min-width: 900px) {
  .desk { grid-template-columns: minmax(0, 1fr) 24.5rem }
}
