footer button { min-height: 2.75rem }
.forfeits { overflow-wrap: anywhere }
.forfeits > * { margin: 0 }
