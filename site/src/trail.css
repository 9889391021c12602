.trail { flex: 1; min-height: 0; padding-bottom: 0 }
ol { display: grid; align-content: start; gap: 4px; margin: 0 -8px; padding: 2px 2px 12px; overflow-y: auto; list-style: none }
li { margin: 0 }

button { display: grid; gap: 3px; width: 100%; padding: 4px 6px 6px; border-radius: 10px; text-align: left }
button:disabled { color: inherit; cursor: default; opacity: 1 }
button:enabled:hover { background: #998c7826 }
button.yours { background: #d93b321a }

.deed { font-size: 12.5px; line-height: 1.3 }
.strip { display: flex; align-items: center; gap: 2px }

.strip > span {
  display: grid;
  flex: 1;
  place-items: center;
  min-width: 0;
  height: 24px;
  border-radius: 5px;
  background: var(--tarmac);
}

.strip > .changed { background: #7b3f93 }
.strip :global(.glyph) { width: 16px }
.strip > :global(svg) { flex: none; margin-left: 4px; color: var(--muted-foreground) }
button:disabled .strip > :global(svg) { visibility: hidden }
