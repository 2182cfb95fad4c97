.methods { display: grid; gap: 0.6rem }
.methods label { display: flex; align-items: start; gap: 0.6rem }
.methods input { flex: none; margin-top: 0.15rem }
.methods span { display: grid }
.methods small { color: var(--muted-foreground) }
