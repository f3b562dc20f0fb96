.instead, .meeting { display: grid; justify-items: end; gap: 2px; margin-inline-start: auto }
h3 { margin-bottom: 0.5rem }
