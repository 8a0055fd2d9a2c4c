.departure {
  display: grid;
  grid-template: 2rem / minmax(0, 1fr) 23rem;
  align-items: center;
  column-gap: 0.6rem;
}

p { max-height: 100%; overflow-y: auto; font-size: 0.8rem; line-height: 1rem; text-wrap: wrap }
.advice { grid-area: 1 / 1 / -1 / -1; text-align: center; color: var(--muted-foreground) }

.chooser { display: flex; align-items: center; gap: 0.4rem }
button { flex: none; width: 2rem; min-width: 0; height: 2rem; min-height: 0 }

.waits { container-type: inline-size; position: relative; flex: 1; display: flex; height: 1.1rem; border-radius: 1px }
.waits:has(:focus-visible) { outline: 2px solid var(--sunlight); outline-offset: 5px }
.waits span { flex: 1; border-right: 1px solid var(--panel); background: #39405f; margin-block: 0.35rem }
.waits .good { margin-block: 0; background: var(--signal) }
.waits .present { z-index: 1; margin-block: -2px; border: 0; outline: 2px solid white; pointer-events: none }

/* The slider can't be seen. The middle of its thumb runs from the first cell's to the last's.
   The thumb is never narrower than a cell, so the slider covers all of those two. */
input {
  --thumb: max(1.25rem, 100cqw / 60);
  appearance: none;
  position: absolute;
  top: -0.45rem;
  left: calc(100% / 120 - var(--thumb) / 2);
  width: calc(100% * 59 / 60 + var(--thumb));
  max-width: none;
  height: 2rem;
  min-height: 0;
  margin: 0;
  padding: 0;
  opacity: 0;
  cursor: ew-resize;
  touch-action: none;
}

input::-webkit-slider-thumb { appearance: none; width: var(--thumb); height: 2rem }
input::-moz-range-thumb { width: var(--thumb); height: 2rem; border: 0 }

/* The thumb lies over the next cells, and a click on it wouldn't move it, so clicks go through to
   the track. That leaves out iOS, where a slider only moves by its thumb. */
@supports not (-webkit-touch-callout: none) {
  input::-webkit-slider-thumb { pointer-events: none }
}

@media (width < 70rem) {
  .departure { grid-template: 2rem 2rem / minmax(0, 1fr) }
  p:not(.advice) { align-self: start }
}
