.suit {
  top: var(--inset);
  left: var(--inset);
  display: grid;
  grid-template-columns: auto auto;
  align-items: baseline;
  gap: 0.3rem 1rem;
  min-width: 16.5rem;
  padding: 0.5rem 0.8rem;
  font-size: 0.8rem;
  font-variant-numeric: tabular-nums;
  pointer-events: none;
}

.charge { text-align: end }
.charge strong { font-size: 1.15rem; color: var(--light) }
.rate { grid-column: span 2; color: var(--light) }

.cells { grid-column: span 2; display: flex; gap: 2px }
.cells span { flex: 1; height: 0.8rem; border-radius: 2px; background: var(--line) }
.cells .full { background: var(--light) }

@media (width < 52rem) {
  .suit { min-width: 0; width: min(16.5rem, 100% - 9rem); column-gap: 0.3rem; font-size: 0.72rem }
}

@container (height < 20rem) or (width < 22rem) {
  .suit {
    min-width: 0;
    width: min(16.5rem, 100% - 7.7rem);
    gap: 0.1rem 0.3rem;
    padding: 0.2rem 0.5rem;
    font-size: 0.72rem;
    line-height: 1.2;
  }

  .cells span { height: 0.5rem }
}
