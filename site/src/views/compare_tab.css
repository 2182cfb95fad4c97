.scenario { display: grid; grid-template-columns: 8.5rem minmax(0, 1fr); align-items: center; gap: 0 0.75rem }
.scenario > small { grid-column: -2 }

.fork { display: grid; grid-template-columns: repeat(auto-fit, minmax(13rem, 1fr)); gap: 0.6rem }
.fork h3 { grid-column: 1 / -1; margin: 0 }
.fork h3 small { color: var(--muted-foreground); font: 0.85rem var(--font-sans) }

.option {
  container-type: inline-size;
  display: grid;
  grid-template-columns: auto minmax(2rem, 1fr) auto;
  gap: 0.3rem 0.6rem;
  align-content: start;
  height: auto;
  padding: 0.75rem;
  border: 1px solid var(--rule);
  border-radius: 8px;
  text-align: start;
  white-space: normal;
}

.option:hover { border-color: var(--primary) }
.option[aria-pressed=true] { border-color: var(--primary); background: var(--paper); box-shadow: 0 0 0 1px var(--primary) }
.option > strong, .option > small { grid-column: 1 / -1 }
.option > small { color: var(--primary-text) }
.stake { display: contents; overflow-wrap: anywhere }
.stake :global(.share) { width: max-content; max-width: 70cqi }
.stake .fill { align-self: center; height: 0.6rem; border-radius: 3px }

@media (width < 36rem) {
  .scenario { grid-template-columns: minmax(0, 1fr) }
}
