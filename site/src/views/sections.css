.section-bar { display: flex; flex-wrap: wrap; justify-content: space-between; align-items: center; gap: 0.75rem 1.5rem }
.section-bar :global([role=tablist]) { flex: 1 1 auto; max-width: 100% }
.section-bar :global([role=tab]) { font-size: 1rem }
.section { display: grid; grid-template-columns: minmax(0, 1fr); gap: 1.25rem; margin: 0; padding: 0 }
.day-picker { display: flex; align-items: center; gap: 0.5rem; white-space: nowrap }
.day-picker input { width: auto }

@media (width < 36rem) {
  .section-bar :global([role=tablist]) { justify-content: space-between; gap: 0 }
  .section-bar :global([role=tab]) { font-size: 0.875rem }
}
