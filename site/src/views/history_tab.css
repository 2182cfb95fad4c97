.history { width: 100%; max-width: 54rem; margin-inline: auto }
.events { margin: 0; padding: 0; list-style: none }

.events > li {
  display: grid;
  grid-template-columns: 6.5rem 2rem minmax(0, 1fr) auto;
  gap: 0.9rem;
  align-items: start;
  margin: 0;
  padding-bottom: 1.25rem;
  background: linear-gradient(var(--rule), var(--rule)) calc(8.4rem - 1px) 0 / 2px 100% no-repeat;
}

.events > li:last-child { padding-bottom: 0; background: none }
.events :global(.report), .date { padding-top: 0.3rem }
.later :global(.report), .later .date { opacity: 0.6 }
.date { color: var(--muted-foreground); text-align: end }
.marker { display: grid; place-items: center; height: 2rem; border: 1px solid var(--rule); border-radius: 50%; background: var(--paper) }

@media (width < 36rem) {
  .events > li { grid-template-columns: minmax(0, 1fr) auto; gap: 0 0.5rem; background: none }
  .date { grid-column: 1 / -1; text-align: start }
  .marker { display: none }
}
