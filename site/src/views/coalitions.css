.coalitions { display: grid; gap: 0.4rem }
h3, p, ul { margin: 0 }
ul { padding: 0; list-style: none }
li { display: flex; flex-wrap: wrap; justify-content: end; align-items: center; gap: 0.3rem 0.75rem; margin: 0; padding-block: 0.5rem; border-top: 1px solid var(--rule); break-inside: avoid }
.blocs { display: flex; flex: 1 1 8rem; flex-wrap: wrap; gap: 0.3rem }
.caveat, .undoing { flex-basis: 100%; color: var(--loss) }
