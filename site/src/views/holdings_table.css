.holder { display: inline-flex; align-items: center; gap: 0.5rem; white-space: normal }
.figure { display: inline-flex; align-items: baseline; gap: 0.35rem }
.figure small { min-width: 2.8rem; color: var(--muted-foreground) }
.arrow { font-size: 0.65rem }
.more { color: var(--primary-text) }
.less { color: var(--loss) }

/* On a screen the table can scroll, so it doesn't squeeze a fraction onto two lines. */
@media screen {
  .figure :global(.share) { width: max-content; max-width: min(80vw, 24rem) }
}

@media (width < 36rem) {
  .figure small { display: none }
}
