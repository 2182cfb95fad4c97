.brief { width: 100%; max-width: 54rem; margin-inline: auto; padding: clamp(0.85rem, 4vw, 3rem) }
.brief > section, .brief > :global(.summary) { margin-top: 1.75rem }
.brief section { padding: 0; border: 0 }
h2 { font-size: 1.7rem }
h3 { margin-bottom: 0.6rem; break-after: avoid }
ol, ul { margin: 0; padding-inline-start: 1.3rem }
.relatives li { margin: 0; break-inside: auto }
li, .event, .owner { break-inside: avoid }
.questions li { margin-bottom: 0.6rem }
.questions p { margin: 0; color: var(--muted-foreground) }

.event { display: grid; grid-template-columns: 6.5rem minmax(0, 1fr); gap: 0.75rem; padding-block: 0.5rem; border-top: 1px solid var(--rule) }
.accounts { columns: 19rem; column-gap: 2rem; font-size: 0.85rem }
.owner { padding-bottom: 0.75rem }
h4 { display: flex; flex-wrap: wrap; justify-content: end; align-items: baseline; gap: 0 0.75rem; margin: 0 0 0.3rem; font-size: 1rem }
h4 > :first-child { flex: 1 1 8rem }

@media (width < 36rem) {
  .event { grid-template-columns: minmax(0, 1fr); gap: 0 }
}

@media print {
  .brief { max-width: none; padding: 1.5rem 0 0; border: 0; background: none }
}
