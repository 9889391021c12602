@import "stet/look";

@palette { color: #c8372d; gray: warm }

:root {
  --font-heading: "Iowan Old Style", "Palatino Linotype", Palatino, Georgia, serif;
  --font-size: 15px;
  --tarmac: #39465e;
  --handkerchief: #d93b32;
}

:root, body { background: light-dark(#fbf4e6, #1d1b22) }

/* The stage is as wide as it can be while the pads still fit under it. */
.page {
  --stage-width: clamp(620px, (100dvh - 168px) * 960 / 660, 1200px);
  display: grid;
  grid-template-columns: minmax(0, var(--stage-width));
  justify-content: center;
  gap: 0 20px;
  padding: 0 16px 16px;
  outline: none;
}

.page > header { grid-column: 1 / -1; display: flex; align-items: center; gap: 4px; height: 60px }
.page > header h1 { margin: 0 auto 0 0; font: 700 26px var(--font-heading); white-space: nowrap }
.page > main { display: grid; align-content: start; gap: 12px }

.clap { --sound: #ffd34e }
.knees { --sound: #6fe0cf }
.stamp { --sound: #ff9478 }

.glyph { display: block; width: 100%; height: auto; fill: var(--sound) }

/* This is a sound that used to be in a slot. */
.ghost-sound { display: contents }
.ghost-sound .glyph { fill: none; stroke: var(--sound); stroke-width: 1.2; stroke-dasharray: 2 2 }

@media (max-width: 600px) {
  .page { padding: 0 10px 16px }
  .page > header { height: 52px }
  .page > header h1 { font-size: 21px }
}
