.board { --unit: 1cqw }

@media (max-width: 600px) and (orientation: portrait) {
  .board { --unit: 6.5px }
}

.slots { display: flex; justify-content: center; margin: 0; padding: 0; list-style: none }
.slot { flex: 1; min-width: 0; margin: 0; padding: 0 calc(var(--unit) * 0.25); text-align: center }
.count { display: block; font-size: calc(var(--unit) * 1.8); font-weight: 700; line-height: 1; margin-bottom: 6px }
.offbeat .count { font-weight: 400; opacity: 0.7 }

.square {
  position: relative;
  display: grid;
  place-items: center;
  height: calc(var(--unit) * 6.4);
  border: 2px solid #fffc;
  border-radius: 9px 6px 10px 7px;
}

.square :global(.sound-shape) { width: min(82%, var(--unit) * 4.8) }
.offbeat .square { border-color: #fff5; border-radius: 6px 10px 7px 9px }

.covered .square {
  background:
    radial-gradient(#fff 2px, transparent 2.6px) 0 0 / 16px 16px,
    radial-gradient(#fff 2px, transparent 2.6px) 8px 8px / 16px 16px,
    var(--handkerchief);
}

.current .square { border-color: #fff; box-shadow: 0 0 0 3px #fff, inset 0 0 0 99px #fff3; translate: 0 -2px }
.changed .square { border-color: #e9b8ff; box-shadow: 0 0 0 2px #e9b8ff, 0 0 16px #d78bff }

.marks { position: relative; height: calc(var(--unit) * 4.4) }

.mark {
  position: absolute;
  top: calc(var(--unit) * 0.7);
  width: calc(var(--unit) * 3.4);
  padding: 2px;
  border-radius: 50%;
  translate: -50%;
  transition: left 0.25s;
}

.mark.wrong::after {
  content: "✕";
  position: absolute;
  inset: auto -5px -5px auto;
  width: 15px;
  border-radius: 50%;
  background: var(--handkerchief);
  font: 700 10px / 15px var(--font-sans);
  text-align: center;
}

.countdown {
  display: block;
  font: 700 calc(var(--unit) * 4.2) / 1.15 var(--font-heading);
  text-align: center;
  animation: count 0.25s ease-out;
}

.strip { display: flex; gap: 2px }

.strip > span {
  display: grid;
  flex: 1;
  place-items: center;
  min-width: 0;
  height: 24px;
  border-radius: 5px;
  background: var(--tarmac);
}

.strip > .changed { background: #7b3f93 }
.strip :global(.sound-shape) { width: 16px }

/* This is a sound that used to be in a slot. */
.ghost-sound { display: contents }
.ghost-sound :global(.sound-shape) { fill: none; stroke: var(--sound); stroke-width: 1.4; stroke-dasharray: 2 2 }

@keyframes count {
  from { scale: 1.6 }
}

@media (prefers-reduced-motion: reduce) {
  .countdown { animation: none }
  .mark { transition: none }
}
