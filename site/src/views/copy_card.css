.choices { --gap: 0.5rem 1rem }
.choices .link { min-height: 2.75rem }
