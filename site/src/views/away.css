button { min-width: 4.5rem; min-height: 2.75rem }
label { padding-block: 0.65rem }
