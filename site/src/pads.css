.pads { display: grid; grid-template-columns: repeat(3, 1fr); gap: 12px }

.pad {
  display: flex;
  align-items: center;
  justify-content: center;
  gap: 12px;
  height: 72px;
  border-radius: 18px;
  background: var(--sound);
  box-shadow: 0 5px 0 color-mix(in oklab, var(--sound), #000 28%);
  color: #2b2330;
  font-size: 20px;
  touch-action: none;
  user-select: none;
  -webkit-tap-highlight-color: transparent;
}

.pad :global(.sound-shape) { width: 36px; fill: currentColor }
.pad.struck { box-shadow: none; translate: 0 5px; filter: brightness(1.08) }
.keys { display: flex; align-items: center; gap: 5px; font-size: 13px }
.keys :global(kbd kbd) { min-width: 26px; border: 0; background: #fffc; color: inherit; font: 700 14px / 26px var(--font-sans); height: 26px }

@media (max-width: 600px) {
  .pad { flex-direction: column; gap: 4px; height: 112px; font-size: 17px }
}

@media (max-width: 600px), (hover: none) {
  .keys { display: none }
}
