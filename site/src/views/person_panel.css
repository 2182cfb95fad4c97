.person { position: sticky; top: 1rem; display: grid; gap: 0.9rem; border-top: 4px solid var(--tone) }
.title { display: flex; align-items: center; gap: 0.5rem }
header { display: flex; flex-flow: row wrap; justify-content: end; align-items: start; gap: 0.25rem 1rem; margin: 0 }
hgroup { flex: 1 1 min-content; min-width: 0 }
h2 { min-width: 0; margin: 0; font-size: 1.7rem; overflow-wrap: break-word }
.holding { display: grid; margin: 0; text-align: end }
.holding small { color: var(--muted-foreground) }
.holding :global(.share) { font-family: var(--font-heading); font-size: 2rem; line-height: 1.1 }
.actions { --gap: 0.4rem; padding-top: 0.9rem; border-top: 1px solid var(--rule) }
