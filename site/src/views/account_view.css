.account { display: grid; margin: 0; padding: 0; list-style: none }
li { display: grid; gap: 0.35rem; padding-block: 0.75rem; border-top: 1px solid var(--rule); break-inside: avoid }
p { margin: 0; overflow-wrap: anywhere }

/* A fraction moves to a line of its own before it breaks, and the words beside it give way first. */
.line { display: flex; flex-wrap: wrap; justify-content: end; align-items: baseline; gap: 0 1rem }
.line > :first-child { flex: 1 1 8rem; overflow-wrap: anywhere }
.line small { margin-inline-start: 0.5rem; color: var(--muted-foreground); white-space: nowrap }
.change { color: var(--primary-text); font-size: 1.05rem; font-weight: 700; overflow-wrap: anywhere }
.change.loss { color: var(--loss) }
.detail, .balance { color: var(--muted-foreground) }
.balance { text-align: end }

.working {
  display: grid;
  grid-template-columns: 0.7rem minmax(0, 1fr);
  gap: 0.35rem 0.7rem;
  padding: 0.65rem 0.8rem;
  border-radius: 8px;
  background: var(--paper);
}

.sign { color: var(--muted-foreground) }
.factor { display: flex; flex-wrap: wrap; align-items: baseline; gap: 0 0.7rem }
.factor :global(.share) { min-width: 2.4em }
.reason { flex: 1 1 8rem; overflow-wrap: anywhere }
