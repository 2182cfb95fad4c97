/* Whatever doesn't fit beside a name goes on to the next line, so a name is never cut. */
.member { display: flex; flex: 1; flex-wrap: wrap; align-items: center; gap: 0 0.6rem; min-width: 0; padding-block: 0.2rem; white-space: normal }
.who { display: flex; align-items: center; gap: 0.5rem; min-width: 0 }
.words { display: flex; flex-wrap: wrap; align-items: center; gap: 0 0.5rem; min-width: 0 }
.held { display: flex; flex-wrap: wrap; justify-content: end; align-items: center; gap: 0 0.6rem; min-width: 0; margin-inline-start: auto }
.who small { color: var(--muted-foreground); white-space: nowrap }
.who :global(svg) { flex: none; width: 0.8rem; color: var(--tone); fill: var(--tone) }
.name { font-weight: 600; overflow-wrap: anywhere }

.absent .name { color: var(--muted-foreground); font-weight: 400 }
.absent .dot { background: none; box-shadow: inset 0 0 0 2px var(--tone) }

.bar { display: flex; flex: none; justify-content: end; width: 7rem; height: 0.7rem }
.fill { min-width: 2px; border-radius: 3px; transition: width 0.3s }
.member :global(.share) { min-width: 3.2rem; text-align: end }

@media (width < 36rem) {
  .bar { display: none }
}
