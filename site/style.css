@import "stet/look";

@palette { color: #c8372d; gray: warm }

:root {
  --font-heading: "Iowan Old Style", "Palatino Linotype", Palatino, Georgia, serif;
  --font-size: 15px;
  --paper: #fbf4e6;
  --panel: #fffdf8;
  --tarmac: #39465e;
  --handkerchief: #d93b32;
  --caught: #2c8a57;
  --missed: #9a5bb5;
  --faint: #998c7880;
}

@media (prefers-color-scheme: dark) {
  :root { --paper: #1d1b22; --panel: #2a2731 }
}

:root, body { background: var(--paper) }

/* The header, the stage and the pads have to be on the screen together, and are sized from these. */
.page {
  --header-height: 60px;
  --pads-gap: 12px;
  --pad-height: 72px;
  --room-for-stage: calc(100dvh - var(--header-height) - var(--pads-gap) - var(--pad-height));

  /* The yard is drawn 960 units wide and 660 high. */
  --yard-ratio: 960 / 660;

  /* Shrinking is shared out in proportion, so a box with this factor does all of it while it can. */
  --shrinks-first: 100000;
}

/* The stage is as wide as it can be while the pads still fit under it, with 24px to spare. */
.page {
  --stage-width: clamp(620px, (var(--room-for-stage) - 24px) * var(--yard-ratio), 1200px);
  display: grid;
  grid-template-columns: minmax(0, var(--stage-width)) 308px;
  justify-content: center;
  gap: 0 20px;
  padding: 0 16px 16px;
  outline: none;
}

.page > header { grid-column: 1 / -1; display: flex; align-items: center; gap: 4px; height: var(--header-height) }
.page > header h1 { margin: 0 auto 0 0; font: 700 26px var(--font-heading); white-space: nowrap }
.page > main { display: grid; align-content: start; gap: var(--pads-gap) }

/* The panels are as tall as the stage, and the list of versions scrolls to fit. */
.page > aside { display: flex; flex-direction: column; gap: 12px; contain: size }

/* A list to practice may leave no room for them all. They scroll then, and the yard stays put. */
.page > aside:has(.to-practice) { overflow-y: auto; scrollbar-width: thin; border-radius: 18px }

.panel { display: flex; flex-direction: column; gap: 10px; padding: 14px 16px; border-radius: 18px; background: var(--panel) }
.panel p { margin: 0 }
.panel h2 { display: flex; align-items: baseline; justify-content: space-between; margin: 0; font: 700 18px var(--font-heading) }
.panel h2 > * { font: 400 13px var(--font-sans); letter-spacing: 0 }

.clap { --sound: #ffd34e }
.knees { --sound: #6fe0cf }
.stamp { --sound: #ff9478 }

.sound-shape { display: block; width: 100%; height: auto; fill: var(--sound) }

@media (max-width: 940px) {
  .page { grid-template-columns: minmax(0, var(--stage-width)) }
  .page > aside { margin-top: 20px; contain: none }
}

/* A phone on its side has the pads beside the stage, which leaves 52px for the header at its tallest. */
@media (max-height: 500px) and (orientation: landscape) {
  .page { --header-height: 44px; --room-for-stage: calc(100dvh - 52px); grid-template-columns: minmax(0, 1fr) }
  .page > main { grid-template-columns: minmax(0, calc(var(--room-for-stage) * var(--yard-ratio))) minmax(140px, 1fr) }
  .page > aside { margin-top: 20px; contain: none }
}

@media (max-width: 600px) {
  .page { --header-height: 52px; --pad-height: 112px; padding: 0 10px 16px }
  .page > header h1 { font-size: 21px }
}

/* If a phone is too short for them, the pads give up some height, then the chalk, then the yard.
   Under 390px the ring would be too small to read, so the page scrolls instead. */
@media (max-width: 600px) and (orientation: portrait) {
  .page > main { display: flex; flex-direction: column; max-height: max(100svh - var(--header-height), 390px) }
}
