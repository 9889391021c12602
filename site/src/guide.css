.guide { flex: 1 0 auto; font-size: 14px }
.examples { display: grid; grid-template-columns: 4.5em 140px; align-items: center; justify-content: center; gap: 3px 8px }
.examples > span { color: var(--muted-foreground); font-size: 13px; text-align: right }
