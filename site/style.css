@import "stet/look";

@palette { color: #4d6b3a; gray: warm }

:root {
  --font-heading: "Iowan Old Style", "Palatino Linotype", Palatino, Charter, Georgia, serif;
  --radius: 10px;
  --paper: light-dark(#f8f3e9, #191612);
  --sheet: light-dark(#fffdf8, #221e19);
  --rule: light-dark(#e5dbc8, #3a342b);
  --loss: light-dark(#a4452c, #f0a088);
}

html, body { background: var(--paper) }
h1, h2, h3 { font-family: var(--font-heading); font-weight: 600; letter-spacing: -0.01em }
h1 { font-size: clamp(1.9rem, 4vw, 2.7rem); line-height: 1.1; overflow-wrap: anywhere }
h2 { font-size: 1.35rem }
h3 { font-size: 1.1rem }

.ranch {
  display: grid;
  grid-template-columns: minmax(0, 1fr);
  gap: 1.25rem;
  max-width: 76rem;
  margin-inline: auto;
  padding: 1rem clamp(0.75rem, 3vw, 2rem) 4rem;
}

.card { min-width: 0; padding: clamp(0.85rem, 2vw, 1.4rem); border: 1px solid var(--rule); background: var(--sheet) }

/* Each branch has a color, and a share with no heir is hatched. */
.tone-elders { --tone: #b99468 }
.tone-outside { --tone: #9aa7b0 }
.tone-0 { --tone: #8db36f }
.tone-1 { --tone: #e896a8 }
.tone-2 { --tone: #6fb0c9 }
.tone-3 { --tone: #e6b84f }
.tone-4 { --tone: #b29ad6 }
.tone-5 { --tone: #e8936a }
.tone-6 { --tone: #66bfa8 }
.tone-7 { --tone: #c3c063 }

.fill { background: var(--tone) }
.fill.unresolved { background: repeating-linear-gradient(135deg, #f3e6c8 0 4px, #dcc28a 4px 6px) }
.dot { flex: none; width: 0.65rem; height: 0.65rem; border-radius: 50%; background: var(--tone) }

.share {
  font-weight: 600;
  font-variant-numeric: lining-nums tabular-nums;
  overflow-wrap: anywhere;
}

.side-by-side { display: grid; grid-template-columns: repeat(2, minmax(0, 1fr)); gap: 1.25rem; align-items: start }

@media (width < 56rem) {
  .side-by-side { grid-template-columns: minmax(0, 1fr) }

  /* This keeps the explanation in sight, just below the outline. */
  .outline { max-height: 50dvh }
}

.outline { max-height: max(38rem, 80dvh) }

/* The tree view's rows have a fixed height, and ours may need more. */
.outline [role=treeitem] { height: auto; min-height: 1.75rem }

@media (pointer: coarse) {
  .outline [role=treeitem] { min-height: 2.5rem }
}

/* The page explains someone before anyone has been chosen, and their row shows it. */
.outline [role=treeitem]:has(.explained) { background: color-mix(in oklab, var(--primary-text) 16%, transparent) }

.heading { display: flex; flex-wrap: wrap; justify-content: space-between; align-items: start; gap: 0.75rem; margin: 0 }
.heading hgroup { flex: 1 1 16rem }
.field-pair { display: grid; grid-template-columns: repeat(auto-fit, minmax(max(10rem, 40%), 1fr)); gap: 1rem; align-items: start }
.preview { padding: 0.75rem 0.9rem; border-radius: 8px; background: var(--paper) }
.tag { margin: 0; padding: 0.1rem 0.55rem; border-radius: 1rem; background: color-mix(in oklab, var(--tone) 35%, transparent) }
.holdings, .holdings :is(tr, th, td) { --row-background: var(--sheet); background: var(--sheet) }
.summary { margin: 0; font-family: var(--font-heading); font-size: 1.25rem; overflow-wrap: anywhere }

@media (width < 36rem) {
  .holdings :is(th, td) { min-width: 0; padding-inline: 0.2rem }
  .holdings th, .holdings th * { font-size: 0.75rem; line-height: 1.2; white-space: normal }
  .holdings th button { margin: 0; padding-inline: 0 }
  .holdings th svg { display: none }
}

@media print {
  :root { --sheet: white }
  html, body { background: none }
  .ranch { display: block; padding: 0 }
  .screen-only { display: none !important }
  .fill, .dot, .tag { print-color-adjust: exact }
}
