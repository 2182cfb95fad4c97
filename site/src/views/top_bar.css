.top-bar { display: flex; flex-wrap: wrap; align-items: center; gap: 0.5rem 1rem }
hgroup { flex: 1 1 12rem; gap: 0; min-width: 0 }
hgroup p { margin: 0; color: var(--primary-text); font-size: 0.75rem; font-weight: 600; letter-spacing: 0.12em; text-transform: uppercase }
.controls { --gap: 0.25rem }

.blossom { flex: none; width: 3.75rem; height: 3.75rem }
.petal { fill: #fbe3e8; stroke: #e896a8; stroke-width: 1 }
.stamen { stroke: #c9566f; stroke-width: 1 }
circle { fill: #dfa92f }
.heart { fill: #c9566f }
