.left-out { margin: 0.3rem 0 0; color: var(--loss); font-size: 0.85rem }
