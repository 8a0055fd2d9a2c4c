@import "stet/look";

@palette { color: #ffc857; gray: cool }

:root {
  color-scheme: dark;
  --font-heading: "Iowan Old Style", "Palatino Linotype", Palatino, Georgia, serif;
  --space: #05060f;
  --panel: #0e1222;
  --line: #252b45;
  --sunlight: #ffc857;
  --shadow: #6f9bff;
  --lasting-shadow: #c08bff;
  --signal: #6ff0e0;
  --empty: #ff6b6b;
}

body { margin: 0; background: var(--space) }

/* Making the moon takes a moment, and this shows until then. */
body:not(:has(.game))::before {
  content: "Surveying the pole…";
  display: grid;
  place-items: center;
  height: 100dvh;
  color: var(--sunlight);
}

p { margin: 0 }

.in-sunlight { --light: var(--sunlight) }
.in-shadow { --light: var(--shadow) }
.in-lasting_shadow { --light: var(--lasting-shadow) }

.game { display: grid; grid-template-rows: 1fr auto; height: 100dvh }

.dock {
  display: grid;
  gap: 0.6rem;
  padding: 0.7rem 1rem;
  border-top: 1px solid var(--line);
  background: var(--panel);
}

/* A plate that floats over the map. */
.glass { position: absolute; border: 1px solid var(--line); border-radius: 0.6rem; background: #0a0d1be6 }

.stage { position: relative; overflow: hidden }

#map {
  position: absolute;
  width: 100%;
  height: 100%;
  cursor: crosshair;
  outline-offset: -2px;
  touch-action: none;
}
