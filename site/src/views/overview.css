.summary { margin: 0; font-family: var(--font-heading); font-size: 1.25rem; overflow-wrap: anywhere }
