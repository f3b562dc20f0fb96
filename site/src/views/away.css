button { min-width: 4.5rem; min-height: 2.75rem }
label { padding-block: 0.65rem }
h3 { margin-bottom: 0.5rem }
.attendance { order: 2; flex-basis: 100%; margin-block: -0.6rem -0.5rem }
.choices { --gap: 1rem }
