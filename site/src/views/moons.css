.tally { display: flex; flex-wrap: wrap; justify-content: space-between; gap: 0.8rem; margin: 1.2rem 0 }
dt { font-size: 0.8rem; color: var(--muted-foreground) }
dd { margin: 0; font: 1.9rem var(--font-heading); color: var(--sunlight) }
