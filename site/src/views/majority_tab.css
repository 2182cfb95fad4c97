.tally { --gap: 0.75rem }
.readings { --gap: 0.4rem }
.readings p { margin: 0 }
.readings .badge { font-size: 0.85rem; white-space: normal }

.picker { display: grid; gap: 0.5rem; padding: 0.15rem 0 0.15rem 0.8rem; border-inline-start: 4px solid var(--tone) }
.picker > .tick { font-weight: 600 }
.people { display: flex; flex-wrap: wrap; gap: 0.35rem }
.tick { display: flex; flex-wrap: wrap; align-items: center; gap: 0 0.45rem; cursor: pointer }
.tick .label { flex: 1 1 0; max-width: max-content }
.people .tick { padding: 0.3rem 0.65rem 0.3rem 0.5rem; border-radius: 8px; background: color-mix(in oklab, var(--tone) 18%, transparent); font-weight: 400 }
.people .tick:has(:checked) { background: color-mix(in oklab, var(--tone) 50%, transparent) }

/* The tally stays in sight while people further down are ticked. */
@media (width >= 56rem) and (height >= 40rem) {
  .tally { position: sticky; top: 0.5rem; z-index: 1 }
}
