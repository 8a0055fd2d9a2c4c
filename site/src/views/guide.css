/* It stands to one side, and leaves the moving shadows in plain view. */
.guide { width: 26rem; margin-right: 1rem; box-shadow: 0 0 4rem 1rem var(--space) }
.guide::backdrop { background: linear-gradient(to left, #05060ff2 21rem, transparent 36rem); backdrop-filter: none }

h2 { font-size: 2.4rem }
.story { margin-top: 0.6rem; font: 1.1rem/1.4 var(--font-heading); color: #e6ddc6 }
ol { display: grid; gap: 0.4rem; margin: 1rem 0; padding-left: 1.2rem }
.find { color: var(--signal); white-space: nowrap }
.refuge { color: var(--sunlight); white-space: nowrap }

.rates { display: flex; justify-content: space-between; gap: 0.5rem; margin: 0.5rem 0 1rem }
dt { font: 1.7rem var(--font-heading); color: var(--light) }
dd { margin: 0; font-size: 0.85rem; color: var(--light) }

.primary { width: 100%; margin-top: 1rem }

@media (width < 52rem) {
  .guide { margin: auto auto 0.75rem; padding: 1rem; font-size: 0.875rem; line-height: 1.35 }
  ol { margin: 0.7rem 0 }
  .rates { margin: 0.25rem 0 0 }
  .guide::backdrop { background: none }
  h2 { font-size: 1.9rem }
  .story { font-size: 0.95rem; line-height: 1.3 }
}

@media (hover: none) and (width < 52rem) {
  details { display: none }
}
