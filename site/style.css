@import "stet/look";

@palette { color: #ffc857; gray: cool }

:root {
  color-scheme: dark;
  --font-heading: "Iowan Old Style", "Palatino Linotype", Palatino, Georgia, serif;
  --space: #05060f;
  --panel: #0e1222;
  --line: #252b45;
  --sunlight: #ffc857;
  --shadow: #6f9bff;
  --lasting-shadow: #c08bff;
  --signal: #6ff0e0;
  --empty: #ff6b6b;
}

body { margin: 0; background: var(--space) }

/* Making the moon takes a moment, and this shows until then. */
body:not(:has(.game))::before {
  content: "Surveying the pole…";
  display: grid;
  place-items: center;
  height: 100dvh;
  color: var(--sunlight);
}

p { margin: 0 }

.in-sunlight { --light: var(--sunlight) }
.in-shadow { --light: var(--shadow) }
.in-lasting_shadow { --light: var(--lasting-shadow) }

.game {
  display: grid;
  grid-template: "stage side" minmax(12rem, 1fr) "dock side" auto / minmax(0, 1fr) 21rem;
  height: 100dvh;
}

.side-panel {
  grid-area: side;
  display: flex;
  flex-direction: column;
  gap: 0.7rem;
  min-height: 0;
  padding: 1rem 1rem 0;
  border-left: 1px solid var(--line);
  background: var(--panel);
}

.side-panel > footer { display: flex; align-items: center; padding: 0.6rem 0; border-top: 1px solid var(--line) }
.moon-number { flex: 1; font-size: 0.85rem; color: var(--muted-foreground) }

dialog, .toast { border-color: var(--line); background: var(--panel) }

h1, h2 { margin: 0; font: italic 1.75rem/1.25 var(--font-heading); color: var(--sunlight) }

.toasts { --toasts-inset: auto auto 12.7rem 0.75rem }

.dock {
  grid-area: dock;
  display: grid;
  gap: 0.6rem;
  padding: 0.7rem 1rem;
  border-top: 1px solid var(--line);
  background: var(--panel);
}

/* A plate that floats over the map. */
.glass { position: absolute; border: 1px solid var(--line); border-radius: 0.6rem; background: #0a0d1be6 }

.stage { grid-area: stage; position: relative; overflow: hidden; background: var(--space) }

#map {
  position: absolute;
  width: 100%;
  height: 100%;
  cursor: crosshair;
  outline-offset: -2px;
  touch-action: none;
}

/* On a phone, the map and the plan fill the screen, and the log is below them. */
@media (width < 52rem) {
  .game {
    grid-template: "stage" max(16rem, 100svh - 16.5rem) "dock" auto "side" auto / minmax(0, 1fr);
    height: auto;
  }

  .side-panel { border-top: 1px solid var(--line); border-left: 0 }
  .toasts { --toasts-inset: 0.5rem 0.5rem auto 0.5rem }
}
