.stats { grid-template-columns: repeat(auto-fit, minmax(7rem, 1fr)) }
h3 { margin-bottom: 0.5rem }
