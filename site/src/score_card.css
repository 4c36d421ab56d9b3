h2 { font-size: 1.35rem }
h3 { text-wrap: pretty; grid-column: 1; font-weight: 550; overflow-wrap: anywhere }

.scores { margin: 0; padding: 0; max-width: none; list-style: none }
.scores li { display: grid; grid-template-columns: 1fr 3.5rem; gap: 0.5rem 1rem; margin: 0; padding-block: 1rem; border-top: 1px solid var(--border) }
.scores li:last-child { padding-bottom: 0 }
.average { grid-area: 1 / 2 / span 3; align-self: center; text-align: end; font-size: 1.9rem; font-variant-numeric: tabular-nums }

.bar { position: relative; height: 0.65rem; border-radius: 1rem; background: var(--secondary); print-color-adjust: exact }
.fill { height: 100%; min-width: 0.65rem; border-radius: inherit; background: var(--tone) }
.mark { position: absolute; inset-block: -0.25rem; border-left: 2px solid var(--foreground); translate: -1px }

.facts { display: flex; flex-wrap: wrap; gap: 0.25rem 1.25rem; color: var(--muted-foreground) }
.wider { padding-left: 0.4rem; border-left: 2px solid var(--foreground) }
.withheld { grid-column: 1 / -1; max-width: none; padding: 0.5rem 0.75rem }
