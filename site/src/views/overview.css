header { margin: 0 }
.summary { margin: 0; font-family: var(--font-heading); font-size: 1.2rem }
.day-picker { flex-wrap: nowrap }
.day-picker input { width: auto }
