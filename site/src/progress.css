.tally { display: flex; justify-content: space-between; margin: 0; padding: 4px 6px; list-style: none }

.tally li {
  display: grid;
  place-items: center;
  width: 28px;
  height: 28px;
  margin: 0;
  border-radius: 5px;
  color: #fff;
  rotate: 45deg;
}

.tally li > :global(svg) { rotate: -45deg; stroke-width: 3 }
.tally .to-come { border: 2px dashed var(--faint) }
.tally .caught { background: var(--caught) }
.tally .missed, .tally .slipped { background: var(--missed) }

.ear { display: grid; gap: 4px; margin: 0; padding: 0; list-style: none }
.ear li { display: grid; grid-template-columns: 1fr auto 6.4em; align-items: center; gap: 8px; margin: 0 }
.ear strong { font-weight: 600 }
.ear small { text-align: right; white-space: nowrap }

.tries { display: flex; gap: 3px }
.tries i { width: 11px; height: 11px; border-radius: 50%; background: var(--faint); scale: 0.5 }
.tries .caught { background: var(--caught); scale: 1 }
.tries .missed { border: 2.5px solid var(--missed); background: none; scale: 1 }

.delay, .leaning { color: var(--muted-foreground); font-size: 13px }
