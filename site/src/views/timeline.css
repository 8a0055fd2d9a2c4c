.timeline {
  --sun: 22px;
  display: grid;
  grid-template-columns: auto 1fr auto;
  align-items: center;
  gap: 0.25rem 0.6rem;
}

.buttons { display: grid; grid-template-rows: repeat(3, 1fr); gap: 3px; width: 3.5rem; height: 104px }
button { height: auto; min-height: 0; padding: 0; font-size: 0.8rem }

.strip {
  grid-column: span 2;
  position: relative;
  height: 104px;
  border-radius: 0.5rem;
  background: var(--space);
}

/* The middle of a slider's thumb stops half its width from each end, and so does the drawing. */
svg {
  position: absolute;
  top: 0;
  left: calc(var(--sun) / 2);
  width: calc(100% - var(--sun));
  height: 100%;
  overflow: visible;
  pointer-events: none;
}

input {
  appearance: none;
  display: block;
  width: 100%;
  height: 100%;
  margin: 0;
  padding: 0 0 52px;
  background: none;
  cursor: ew-resize;
}

input::-webkit-slider-thumb {
  appearance: none;
  width: var(--sun);
  height: var(--sun);
  border-radius: 50%;
  background: #fff3cf;
  box-shadow: 0 0 16px 5px var(--sunlight);
}

input::-moz-range-thumb {
  width: var(--sun);
  height: var(--sun);
  border: 0;
  border-radius: 50%;
  background: #fff3cf;
  box-shadow: 0 0 16px 5px var(--sunlight);
}

.skyline { fill: #232a4cb0; stroke: #6673a8; vector-effect: non-scaling-stroke }

.bar { fill: var(--light); opacity: 0.28 }
.bar.planned { opacity: 0.85 }
.bar.shown { opacity: 1; stroke: white; stroke-width: 2; vector-effect: non-scaling-stroke }
.bar.spent { fill: var(--empty); opacity: 1 }

p { font-size: 0.8rem; font-variant-numeric: tabular-nums }
.caption { grid-column: span 2 }
.advice { color: var(--muted-foreground) }

@media (width < 70rem) {
  .advice { display: none }
}
