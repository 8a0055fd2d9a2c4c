@import "stet/look";

@palette { color: #ffc857; gray: cool }

:root {
  color-scheme: dark;
  --font-heading: "Iowan Old Style", "Palatino Linotype", Palatino, Georgia, serif;
  --space: #05060f;
  --panel: #0e1222;
  --line: #252b45;
  --sunlight: #ffc857;
  --shadow: #6f9bff;
  --lasting-shadow: #c08bff;
  --signal: #6ff0e0;
  --empty: #ff6b6b;
}

body { margin: 0; background: var(--space) }

/* Making the moon takes a moment, and this shows until then. */
body:not(:has(.game))::before {
  content: "Surveying the pole…";
  display: grid;
  place-items: center;
  height: 100dvh;
  color: var(--sunlight);
}

.game { display: grid; height: 100dvh }

.stage { position: relative; overflow: hidden }

#map {
  position: absolute;
  width: 100%;
  height: 100%;
  cursor: crosshair;
  outline-offset: -2px;
  touch-action: none;
}
