/* Everything over the yard is sized by the stage's width, so that it stays inside the ring. */
.stage {
  container-type: inline-size;
  position: relative;
  overflow: hidden;
  border-radius: 22px;
  background: linear-gradient(#fde9c8, #fbd3ab 28%);
}

.caption { position: absolute; inset: 2.4cqw 2cqw auto; text-align: center; color: #3a2a24 }
.caption h2 { margin: 0; font: 700 3.7cqw / 1.2 var(--font-heading) }
.caption p { margin-top: 0.3cqw; font-size: max(2cqw, 14px) }
.caption.urgent h2 { color: #b3241c }
.caption.good h2 { color: #1c6b40 }
.caption.bad h2 { color: #7b3f93 }

.middle {
  position: absolute;
  inset: 52% 22% 28%;
  display: grid;
  align-content: center;
  color: #fff;
}

.choices { display: flex; flex-wrap: wrap; justify-content: center; gap: 12px }

.choices button {
  padding: 0.7em 1.5em;
  border: 2px solid #fff8;
  border-radius: 99px;
  color: #fff;
  font-size: max(2.2cqw, 16px);
  font-weight: 700;
  transition: scale 0.12s;
}

.choices button:hover { scale: 1.04 }
.choices button:focus-visible { outline: 3px solid #ffd34e; outline-offset: 3px }
.choices:has(button:nth-of-type(3)) { gap: 8px }
.choices:has(button:nth-of-type(3)) button { padding-inline: 0.8em; font-size: max(2.2cqw, 14px) }
.choices button:first-child { border-color: #fff; background: #c8302a }
.hint { width: 100%; text-align: center; font-size: max(1.7cqw, 13px); opacity: 0.85 }

.practice-bar {
  position: absolute;
  inset: auto 1.5cqw 1.5cqw;
  display: flex;
  justify-content: space-between;
  font-size: max(1.9cqw, 13px);
}

.practice-bar > * { margin: 0; padding: 0.45em 0.9em; border-radius: 99px; background: #fffaf0; color: #3a2a24; font-size: inherit; line-height: 1.5; white-space: nowrap }
.practice-bar button { color: #b3241c; font-weight: 700 }

/* In a low window, it's no taller than the header and the pads leave room for. */
@media (min-height: 501px) and (orientation: landscape) {
  .stage { width: min(100%, var(--room-for-stage) * var(--yard-ratio)); margin-inline: auto }
}

/* On a phone on its side, the caption is tighter, so that a second line clears Ada's head. */
@media (max-height: 500px) and (orientation: landscape) {
  .caption { top: 1cqw }
  .caption p { line-height: 1.15 }
  .choices:has(button:nth-of-type(3)) { margin-inline: -12cqw }
}

/* On a phone the ring is too small to hold the chalk, so the three parts are stacked. */
@media (max-width: 600px) and (orientation: portrait) {
  .stage { display: flex; flex-direction: column; background: #fbd3ab }
  .caption { position: static; flex: none; height: 100px; padding: 12px 12px 0; margin-bottom: -11cqw }
  .caption h2 { font-size: 20px }

  /* On a short phone this shrinks before the yard does, down to the height of what's in it. */
  .middle {
    position: static;
    order: 1;
    flex-shrink: var(--shrinks-first);
    grid-template-rows: minmax(88px, auto);
    align-items: center;
    height: 124px;
    padding: 6px 12px;
    background: var(--tarmac);
  }

  /* This goes above the chalk, where a finger that misses a pad won't stop her practice. */
  .practice-bar { position: static; flex: none; padding: 6px 12px 0; background: var(--tarmac) }
  .practice-bar p { padding-inline: 0; background: none; color: #fff }
}
