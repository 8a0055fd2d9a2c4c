@import "stet/look";

@palette { color: #ffc857; gray: cool }

:root {
  color-scheme: dark;
  --font-heading: "Iowan Old Style", "Palatino Linotype", Palatino, Georgia, serif;
  --space: #05060f;
  --panel: #0e1222;
  --line: #252b45;
  --sunlight: #ffc857;
  --shadow: #6f9bff;
  --lasting-shadow: #c08bff;
  --signal: #6ff0e0;
  --empty: #ff6b6b;
}

body { margin: 0; background: var(--space) }

/* Making the moon takes a moment, and this shows until then. */
body:not(:has(.game))::before {
  content: "Surveying the pole…";
  display: grid;
  place-items: center;
  height: 100dvh;
  color: var(--sunlight);
}

p { margin: 0 }

.in-sunlight { --light: var(--sunlight) }
.in-shadow { --light: var(--shadow) }
.in-lasting_shadow { --light: var(--lasting-shadow) }

.game {
  display: grid;
  grid-template: "stage side" minmax(12rem, 1fr) "dock side" auto / minmax(0, 1fr) 21rem;
  height: 100dvh;
}

.side-panel {
  grid-area: side;
  display: flex;
  flex-direction: column;
  gap: 0.7rem;
  min-height: 0;
  padding: 1rem 1rem 0;
  border-left: 1px solid var(--line);
  background: var(--panel);
}

.side-panel > footer { display: flex; align-items: center; padding: 0.6rem 0; border-top: 1px solid var(--line) }
.moon-number { flex: 1; font-size: 0.85rem; color: var(--muted-foreground) }

dialog, .toast { border-color: var(--line); background: var(--panel) }

h1, h2 { margin: 0; font: italic 1.75rem/1.25 var(--font-heading); color: var(--sunlight) }

.toasts { --toasts-inset: auto auto 15rem 0.75rem }

/* The dock is taller in a narrow window. */
@media (width < 70rem) {
  .toasts { --toasts-inset: auto auto 19rem 0.75rem }
}

/* A full storage brings up a notice at each change of plan, so it's kept off the plan's buttons. */
#notices { inset: 0.75rem 0.75rem auto auto; width: 19.5rem; margin: 0; transform: none; translate: none }

.dock {
  grid-area: dock;
  display: grid;
  gap: 0.4rem;
  padding: 0.5rem 1rem;
  border-top: 1px solid var(--line);
  background: var(--panel);
}

/* A plate that floats over the map. */
.glass {
  --inset: 0.75rem;
  position: absolute;
  border: 1px solid var(--line);
  border-radius: 0.6rem;
  background: #0a0d1be6;
}

@container (height < 20rem) or (width < 22rem) {
  .glass { --inset: 0.3rem }
}

/* The panels go by the size of the stage, which a wide window may leave quite small. */
.stage { grid-area: stage; container-type: size; position: relative; overflow: hidden; background: var(--space) }

#map {
  position: absolute;
  width: 100%;
  height: 100%;
  cursor: crosshair;
  outline-offset: -2px;
  touch-action: none;
}

#map.over-route { cursor: grab }
#map.dragging { cursor: grabbing }

/* On a phone, the map and the plan fill the screen, and the log is below them. */
@media (width < 52rem) {
  .game {
    --dock-height: 19rem;
    --stage-height: max(16rem, 100svh - var(--dock-height));
    grid-template: "stage" var(--stage-height) "dock" auto "side" auto / minmax(0, 1fr);
    height: auto;
  }

  .side-panel { border-top: 1px solid var(--line); border-left: 0 }
  .toasts { --toasts-inset: 0.5rem 0.5rem auto 0.5rem }
  #notices { inset: auto 0.75rem 11.25rem 5.25rem; width: auto }
}

/* Buttons are taller on a touch screen. */
@media (width < 52rem) and (pointer: coarse) {
  .game { --dock-height: 19.75rem }
}

/* Round the ending's chart, nothing floats. The panels have rows of their own, above and below it,
   and the toasts are over the foot of the log. */
.framed .stage {
  display: grid;
  grid-template: "suit tools" auto "map map" minmax(0, 1fr) "key key" auto / minmax(0, 1fr) auto;
}

.framed .departure.unused { display: none }
.framed #map { grid-area: map; scroll-margin-top: 7rem }
.framed .glass { position: static; margin: 0.75rem }
.framed .suit { grid-area: suit; justify-self: start }
.framed .tools { grid-area: tools; place-self: start end }
.framed .footnote { grid-area: key; justify-content: center; justify-self: center }
.framed .toasts { --toasts-inset: auto 0.75rem 3.75rem auto; width: 19.5rem }

/* In a small window, they're pared down to leave the chart more room. */
@media (width < 70rem) {
  .framed .glass { margin: 0; padding: 0.25rem 0.6rem; border: 0; background: none }
  .framed .suit { min-width: 0; width: min(16.5rem, 100%); row-gap: 0.1rem }
}

/* On a phone, the toasts are over the timeline. */
@media (width < 52rem) {
  .game.framed:has(.departure.unused) { --stage-height: max(16rem, 100svh - var(--dock-height) + 4.4rem) }
  .framed .toasts { --toasts-inset: var(--stage-height) 0.5rem auto 0.5rem; width: auto }
}

/* On an upright phone, the strip only takes the room that the chart can spare. A stage of 28.4rem
   keeps the chart over 300 pixels across, and then Walk may need a scroll. */
@media (width < 52rem) and (aspect-ratio < 1) {
  .game.framed {
    --stage-height: max(16rem, clamp(100svh - var(--dock-height), 28.4rem, 100svh - var(--dock-height) + 4.4rem));
  }
}

@container (width < 36rem) {
  .framed .tools { display: grid; grid: auto auto / auto-flow auto; width: auto; padding-left: 0 }
}

/* A wide window has more room beside the chart than above it. */
@media (aspect-ratio >= 7 / 5), (width < 52rem) and (aspect-ratio >= 1) {
  .framed .stage { grid-template: "map tools" auto "map suit" auto "map key" minmax(0, 1fr) / minmax(0, 1fr) 18rem }
  .framed .footnote { align-self: end; justify-content: start }
}

/* On a phone that's held sideways, the map and the plan are side by side, and the log is below them.
   The toasts are at the foot of the map, or over the timeline beside the ending's chart. */
@media (40rem <= width < 70rem) and (height < 36rem) {
  .game {
    grid-template: "stage dock" minmax(100svh, auto) "side side" auto / minmax(0, 1fr) min(50%, 26rem);
    height: auto;
  }

  .dock {
    grid-template-rows: auto auto 1fr;
    align-items: end;
    padding-inline: 0.75rem;
    border-top: 0;
    border-left: 1px solid var(--line);
  }

  .side-panel { border-top: 1px solid var(--line); border-left: 0 }
  .toasts { --toasts-inset: auto auto 0.5rem 0.5rem; width: 19.5rem }
  #notices { inset: 0.5rem 0.5rem auto auto; width: 14.5rem }

  .framed .stage { grid-template: "suit tools" auto "map map" minmax(0, 1fr) "key key" auto / minmax(0, 1fr) auto }
  .framed .footnote { justify-content: center }
  .framed .toasts { --toasts-inset: 0.5rem 0.5rem auto auto; width: 19rem }
}
