.member { display: flex; flex: 1; align-items: center; gap: 0.6rem; min-width: 0 }
.who { display: flex; flex: 1; align-items: center; gap: 0.5rem; min-width: 0 }
.who small { color: var(--muted-foreground); white-space: nowrap }
.who :global(svg) { flex: none; width: 0.8rem; color: var(--tone); fill: var(--tone) }
.name { overflow: hidden; font-weight: 600; text-overflow: ellipsis; white-space: nowrap }

.absent .name { color: var(--muted-foreground); font-weight: 400 }
.absent .dot { background: none; box-shadow: inset 0 0 0 2px var(--tone) }

.bar { display: flex; flex: none; justify-content: end; width: 7rem; height: 0.7rem }
.fill { min-width: 2px; border-radius: 3px; transition: width 0.3s }
.member :global(.share) { min-width: 3.2rem; text-align: end; white-space: nowrap }

@media (width < 36rem) {
  .bar { display: none }
}
