/* The colors, the type and the shared parts. Where things go on each screen is in styles/. */
@import "stet/look";
@import "./styles/layouts.css";
@import "./styles/ending.css";
@import "./styles/news.css";

@palette { color: #ffc857; gray: cool }

:root {
  color-scheme: dark;
  --font-heading: "Iowan Old Style", "Palatino Linotype", Palatino, Georgia, serif;
  --space: #05060f;
  --panel: #0e1222;
  --line: #252b45;
  --sunlight: #ffc857;
  --shadow: #6f9bff;
  --lasting-shadow: #c08bff;
  --signal: #6ff0e0;
  --empty: #ff6b6b;
}

body { margin: 0; background: var(--space) }

/* Making the moon takes a moment, and this shows until then. */
body:not(:has(.game))::before {
  content: "Surveying the pole…";
  display: grid;
  place-items: center;
  height: 100dvh;
  color: var(--sunlight);
}

p { margin: 0 }

.in-sunlight { --light: var(--sunlight) }
.in-shadow { --light: var(--shadow) }
.in-lasting_shadow { --light: var(--lasting-shadow) }

.side-panel > footer { display: flex; align-items: center; padding: 0.6rem 0; border-top: 1px solid var(--line) }
.moon-number { flex: 1; font-size: 0.85rem; color: var(--muted-foreground) }

dialog, .toast { border-color: var(--line); background: var(--panel) }

h1, h2 { margin: 0; font: italic 1.75rem/1.25 var(--font-heading); color: var(--sunlight) }

/* A plate that floats over the map. */
.glass {
  --inset: 0.75rem;
  position: absolute;
  border: 1px solid var(--line);
  border-radius: 0.6rem;
  background: #0a0d1be6;
}

@container (height < 20rem) or (width < 22rem) {
  .glass { --inset: 0.3rem }
}

/* The panels go by the size of the stage, which a wide window may leave quite small. */
.stage { container-type: size; position: relative; overflow: hidden; background: var(--space) }

#map {
  position: absolute;
  width: 100%;
  height: 100%;
  cursor: crosshair;
  outline-offset: -2px;
  touch-action: none;
}

#map.over-route { cursor: grab }
#map.dragging { cursor: grabbing }
