/* The ending's chart, while `.game` is `.framed`. Nothing floats over it, so the stage is a grid in
   which each panel has a place of its own. layouts.css says which screens get which layout. */

.framed .stage { display: grid }
.framed #map { grid-area: map; scroll-margin-top: 7rem }
.framed .glass { position: static; margin: 0.75rem }
.framed .suit { grid-area: suit; justify-self: start }
.framed .tools { grid-area: tools; place-self: start end }
.framed .footnote { grid-area: key; justify-self: center }

/* The strip's room goes to the chart while there's no strip. */
.framed .departure.unused { display: none }

/* The panels are above and below the chart... */
.framed .stage { grid-template: "suit tools" auto "map map" minmax(0, 1fr) "key key" auto / minmax(0, 1fr) auto }
.framed .footnote { justify-content: center }

/* ...unless there's more room beside it. That's so in a desktop window of 7 by 5 or wider, and in a
   stacked one that's no taller than it's wide. In the sideways layout, the plan has that room. */
@media
  (width >= 70rem) and (aspect-ratio >= 7 / 5),
  (width >= 52rem) and (height >= 36rem) and (aspect-ratio >= 7 / 5),
  (width < 40rem) and (aspect-ratio >= 1),
  (width < 52rem) and (height >= 36rem) and (aspect-ratio >= 1)
{
  .framed .stage { grid-template: "map tools" auto "map suit" auto "map key" minmax(0, 1fr) / minmax(0, 1fr) 18rem }
  .framed .footnote { align-self: end; justify-content: start }
}

/* In a small window, the panels are pared down to leave the chart more room. */
@media (width < 70rem) {
  .framed .glass { margin: 0; padding: 0.25rem 0.6rem; border: 0; background: none }
  .framed .suit { min-width: 0; width: min(16.5rem, 100%); row-gap: 0.1rem }
}

@container (width < 36rem) {
  .framed .tools { display: grid; grid: auto auto / auto-flow auto; width: auto; padding-left: 0 }
}

/* Stacked. The stage doesn't stretch by itself here, so it's given the strip's room. */
@media (width < 40rem), (width < 52rem) and (height >= 36rem) {
  .game.framed {
    /* That's the strip's two rows of 2rem, in departure.css, and one of the dock's gaps. */
    --strip-height: 4.4rem;
    --above-dock-without-strip: calc(var(--above-dock) + var(--strip-height));
  }

  .game.framed:has(.departure.unused) { --stage-wanted: var(--above-dock-without-strip) }

  /* Upright, a strip only takes back what the chart can spare. A stage of 28.4rem keeps the chart
     over 300 pixels across, and then Walk may need a scroll. */
  @media (aspect-ratio < 1) {
    .game.framed { --stage-wanted: clamp(var(--above-dock), 28.4rem, var(--above-dock-without-strip)) }
  }
}
