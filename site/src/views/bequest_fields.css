.bequests { display: grid; gap: 0.6rem }
.bequests > button { justify-self: start }
.bequest { gap: 0.5rem 1rem; padding: 0.75rem; border: 1px solid var(--rule); border-radius: 8px }
.person { grid-column: 1 / -1 }
.options { grid-column: 1 / -1; display: flex; flex-wrap: wrap; justify-content: space-between; align-items: center; gap: 0.5rem }
