.pads { display: grid; grid-template-columns: repeat(3, 1fr); gap: 12px }

.pad {
  display: flex;
  align-items: center;
  justify-content: center;
  gap: 9px;
  height: var(--pad-height);
  border-radius: 18px;
  background: var(--sound);
  box-shadow: 0 5px 0 color-mix(in oklab, var(--sound), #000 28%);
  color: #2b2330;
  font-size: clamp(16px, 1.5vw, 20px);
  touch-action: none;
  user-select: none;
  -webkit-tap-highlight-color: transparent;
}

.pad :global(.sound-shape) { width: 32px; fill: currentColor }
.pad.struck { box-shadow: none; translate: 0 5px; filter: brightness(1.08) }
.keys { display: flex; align-items: center; gap: 5px; font-size: 13px }
.keys :global(kbd kbd) {
  min-width: 26px;
  height: 26px;
  border: 0;
  background: #fffc;
  color: #2b2330;
  font: 700 14px / 26px var(--font-sans);
}

@media (max-width: 600px) {
  .pad { flex-direction: column; gap: 4px; font-size: 17px }
}

@media (max-width: 600px) and (orientation: portrait) {
  .pads { container-type: size; flex: 0 var(--shrinks-first) var(--pad-height); min-height: 74px }

  /* If they have shrunk, they're at the foot of the screen, and need room for their shadows. A query
     can't read a variable, so this is a phone's --pad-height, less half a pixel for rounding. */
  @container (height < 111.5px) {
    .pad { height: calc(100cqh - 8px) }
  }
}

@media (max-height: 500px) and (orientation: landscape) {
  .pads { grid-template-columns: 1fr }
  .pad { height: auto }
  .keys { display: none }
}

@media (max-width: 600px), (hover: none) {
  .keys { display: none }
}
