.instead { display: grid; justify-items: end; gap: 2px; margin-inline-start: auto }
