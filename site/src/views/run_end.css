.stats { grid-template-columns: repeat(auto-fit, minmax(7rem, 1fr)) }
