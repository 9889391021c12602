.trail { flex: 1; min-height: 190px; padding-bottom: 0 }
.to-practice { padding-bottom: 0 }

/* A list that scrolls cuts off whatever is outside it, so its padding has to hold the focus ring. */
ol { display: grid; align-content: start; gap: 4px; margin: -2px -10px 0; padding: 4px 4px 12px; overflow-y: auto; scroll-padding: 4px; list-style: none }
li { margin: 0 }

button { display: grid; grid-template-columns: minmax(0, 1fr); gap: 3px; width: 100%; padding: 4px 6px 6px; border-radius: 10px; text-align: left }
button:disabled { color: inherit; cursor: default; opacity: 1 }
button:enabled:hover { background: #998c7826 }
button[aria-current="true"] { box-shadow: inset 0 0 0 2px var(--missed) }
button.yours { background: #d93b321a }

.deed { font-size: 12.5px; line-height: 1.3 }
.sounds { display: grid; grid-template-columns: 1fr auto; align-items: center; gap: 6px }
.sounds > :global(svg) { color: var(--muted-foreground) }
button:disabled .sounds > :global(svg) { visibility: hidden }

/* Beside the yard, the list shows enough of its third entry to say that it scrolls. */
@media (min-width: 941px) and (min-height: 501px) {
  .to-practice ol { max-height: 162px }
}
