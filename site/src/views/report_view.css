.report { display: grid; gap: 0.3rem; min-width: 0; overflow-wrap: anywhere }
p { margin: 0 }
.badge { margin-inline-start: 0.5rem }
.gains { display: flex; flex-wrap: wrap; gap: 0.3rem; margin: 0.15rem 0 0; padding: 0; list-style: none }
